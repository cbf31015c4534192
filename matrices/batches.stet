// The batches of random linear systems that are timed.

import random
import ./routines { Matrix, System }

pub data Batch { count: Size, size: Size }

pub const all = [
  Batch { count: 1, size: 600 },
  Batch { count: 2, size: 400 },
  Batch { count: 16, size: 200 },
  Batch { count: 2000, size: 32 },
]

// The parts of one batch whose large systems all come first.
pub const uneven = [Batch { count: 16, size: 200 }, Batch { count: 48, size: 32 }]

pub fn Batch.random_systems(self) -> Frozen<List<System>> {
  var rng = random.new(1)
  Frozen.of(List.filled_by(@count, _ => System {
    a: random_matrix(edit rng, @size),
    b: random_matrix(edit rng, @size),
  }))
}

fn random_matrix(edit rng: random.Rng, size: Size) -> Frozen<Matrix> {
  Frozen.of(Matrix { size, cells: List.filled_by(size * size, _ => rng.float() - 0.5) })
}
