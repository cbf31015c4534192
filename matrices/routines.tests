import cores
import random
import teams { Caller, Pool }

fn random_matrix(size: Size, seed: Int) -> Matrix {
  var rng = random.new(seed)
  Matrix { size, cells: List.filled_by(size * size, _ => rng.float() - 0.5) }
}

fn plain_product(a: Matrix, b: Matrix) -> Matrix {
  var cells = List.filled(a.cells.size, 0.0)
  for row in 0..a.size {
    for column in 0..a.size {
      for k in 0..a.size {
        cells[row * a.size + column] += a.row(row)[k] * b.row(k)[column]
      }
    }
  }

  Matrix { size: a.size, cells }
}

fn solve_on(
  threads: teams.PoolSize,
  systems: List<System>,
  sharing: Sharing = :by_loop,
) -> List<F64> {
  with Pool = teams.new<Routine>(threads) {
    teams.serve(
      count => cores.each(count, teams.work<Routine>),
      (caller: Caller<Routine>) => solve_all(caller, Frozen.of(systems), threads, threads, sharing),
    )
  }
}

test "the solver finds the solutions, and the same ones on any number of threads" {
  size = each(0, 1, 17, 97)
  solutions = List.filled_by(2, at => random_matrix(size, at))
  systems = List.filled_by(2, at => {
    a = random_matrix(size, 10 + at)
    System { a: Frozen.of(a), b: Frozen.of(plain_product(a, solutions[at])) }
  })

  found = solve_on(1, systems)
  expected = solutions.flat_map(solution => solution.cells)
  expect found.size == expected.size
  for at, cell in found { expect (cell - expected[at]).abs() < 1e-9 }
  expect solve_on(5, systems) == found
}

test "the solutions of an uneven batch are in order, however it's shared out" {
  sizes: List<Size> = [50, 3, 0, 20, 1, 2, 7]
  systems = sizes.map(size => System {
    a: Frozen.of(random_matrix(size, 1)),
    b: Frozen.of(random_matrix(size, 2)),
  })

  expect solve_on(each(1, 3), systems, each(Sharing.all))
    == systems.flat_map(system => solve_on(1, [system]))
  expect solve_on(3, []).is_empty()
}

test "a singular matrix is reported from two teams down" {
  zeros = Frozen.of(Matrix { size: 100, cells: List.filled(10_000, 0.0) })
  expect solve_on(3, [System { a: zeros, b: zeros }]) fails Failed { problem: Singular {} }
}
