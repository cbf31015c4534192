// Three parallel matrix routines, of which one calls the other two. None of them knows how busy the
// machine is: each asks for the team that it could use, and works with the one that it gets.

import teams { Failed, Member, Request }

// A square matrix, row by row.
pub data Matrix { size: Size, cells: List<F64> } where cells.size == size * size

pub fn Matrix.row(self, row: Int) -> [F64] { @cells[row * @size..(row + 1) * @size] }

// The equation `a x = b`.
pub data System { a: Frozen<Matrix>, b: Frozen<Matrix> }

pub data Singular {}

// Consecutive rows of a result.
pub data Band { first_row: Int, cells: List<F64> }

// How a team divides a batch's systems. Equal shares are only kept to time the loop against.
pub type Sharing = by_loop | equal_shares

// `widest` is the largest team that the inner routines ask for.
pub type Routine =
  | solve_all(Frozen<List<System>>, widest: Size, Sharing)
  | invert(Frozen<Matrix>)
  | multiply(Frozen<Matrix>, Frozen<Matrix>)

pub Routine is teams.Job {
  Value = Band
  Problem = Singular

  // allow(may-not-terminate): `solve_all` nests only the other two routines.
  fn run(self, edit member: Member<Routine>) -> Band {
    match self {
      :solve_all(systems, widest, :by_loop) => solve_by_loop(edit member, systems.value, widest)
      :solve_all(systems, widest, :equal_shares) => solve_share(edit member, systems.value, widest)
      :invert(a) => invert_band(edit member, a.value)
      :multiply(a, b) => multiply_band(member, a.value, b.value)
    }
  }
}

// Solves the systems, and returns the cells of each solution in turn.
pub fn solve_all(
  caller: teams.Caller<Routine>,
  systems: Frozen<List<System>>,
  outer: Size,
  inner: Size,
  sharing: Sharing = :by_loop,
) -> List<F64> {
  request = Request { preferred: max(1, min(outer, systems.size)) }
  var bands = caller.run(request, :solve_all(systems, inner, sharing))

  // The first band may have all the cells, so it isn't copied.
  var cells = bands.remove(0).cells
  for band in bands { cells.extend(band.cells) }
  cells
}

// Every member gets all the solutions, and rank 0 returns them.
// allow(may-not-terminate): solving a system doesn't lead back here.
fn solve_by_loop(edit member: Member<Routine>, systems: [System], widest: Size) -> Band {
  solutions = member.gather(systems.size, 1, (edit piece) => {
    cells = solve(systems[piece.first], widest, (request, job) => piece.run(request, job))
    Band { first_row: piece.first, cells }
  })

  Band { first_row: 0, cells: if member.rank == 0 { joined(solutions.value) } else { [] } }
}

fn solve_share(edit member: Member<Routine>, systems: [System], widest: Size) -> Band {
  (first, end) = share_of(member, systems.size)
  var cells = List<F64>()
  for system in systems[first..end] {
    cells.append(solve(system, widest, (request, job) => member.run(request, job)))
  }

  Band { first_row: first, cells }
}

fn solve(
  system: System,
  widest: Size,
  run: fn(Request, Routine) -> List<Band> fails teams.Error | Failed<Singular>,
) -> List<F64> {
  size = system.a.size

  // Inverting meets once for each column, so it needs more rows to keep a member busy.
  inverse = run(team_for(size, 48, widest), :invert(system.a))
  product = Routine.multiply(Frozen.of(Matrix { size, cells: joined(inverse) }), system.b)
  joined(run(team_for(size, 8, widest), product))
}

fn team_for(rows: Size, rows_each: Size, widest: Size) -> Request {
  Request { preferred: max(1, min(widest, rows / rows_each)) }
}

fn multiply_band(member: Member<Routine>, a: Matrix, b: Matrix) -> Band {
  (first, end) = share_of(member, a.size)
  var cells = List.filled((end - first) * a.size, 0.0)
  for row in first..end {
    for k, factor in a.row(row) {
      add_multiple(edit cells.chunk(row - first, a.size), factor, b.row(k))
    }
  }

  Band { first_row: first, cells }
}

// Gauss-Jordan elimination with partial pivoting, on this member's rows of `[a | identity]`. For
// each column, the members share their best rows, and all pick the same pivot from those.
fn invert_band(edit member: Member<Routine>, a: Matrix) -> Band {
  size = a.size
  (first, end) = share_of(member, size)
  var rows = List.filled_by(end - first, at => {
    a.row(first + at) + List.filled_by(size, column => if column == first + at { 1.0 } else { 0.0 })
  })

  var pivot_rows = List<Int>(), is_used = List.filled(rows.size, false)
  for column in 0..size {
    var best = Band { first_row: first, cells: [] }, best_at: Int? = none
    for at, row in rows {
      if not is_used[at]
          and row[column].abs() > (best_at.map(other => rows[other][column].abs()) else 0.0) {
        best_at = at
      }
    }

    if best_at is some(at) {
      best = Band { first_row: first + at, cells: rows[at][column..] }
    }

    offers = member.share(best)
    pivot = offers.value[strongest(offers.value) else fail Failed { problem: Singular {} }]
    scaled = pivot.cells.map(cell => cell / pivot.cells[0])
    for at, edit row in rows {
      if first + at == pivot.first_row {
        row[column..].copy_from(scaled)
        is_used[at] = true
      } else {
        factor = -row[column]
        add_multiple(edit row[column..], factor, scaled)
      }
    }

    pivot_rows.push(pivot.first_row)
  }

  // Rows were never swapped, so row k of the inverse is with whoever had the pivot of column k.
  halves = member.share(Band { first_row: first, cells: rows.flat_map(row => copy row[size..]) })
  unordered = Matrix { size, cells: joined(halves.value) }
  Band { first_row: first, cells: pivot_rows[first..end].flat_map(row => copy unordered.row(row)) }
}

// The first of the offers that begin with the largest number. A member with no pivot offers
// nothing.
fn strongest(offers: [Band]) -> Int? {
  var best: Int? = none, largest = 0.0
  for at, offer in offers {
    if offer.cells.first() is some(cell) and cell.abs() > largest {
      (best, largest) = (at, cell.abs())
    }
  }

  best
}

simd fn add_multiple(edit row: [F64], factor: F64, other: [F64]) {
  require row.size == other.size

  for at in 0..row.size { row[at] += factor * other[at] }
}

// This member's part of `0..count`.
fn share_of(member: Member<Routine>, count: Size) -> (Int, Int) {
  (count * member.rank / member.size, count * (member.rank + 1) / member.size)
}

fn joined(bands: [Band]) -> List<F64> {
  var cells = List<F64>()
  cells.reserve(bands.sum(band => band.cells.size))
  for band in bands { cells.extend(band.cells) }
  cells
}
