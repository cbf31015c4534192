// Adds up the squares of a matrix's cells. The team splits in two, each half takes half of the
// rows, and each member calls a parallel routine of its own for each of its rows.

import cores
import teams { Caller, Member, Request }

type Row = Frozen<List<F64>>

// Each routine that uses the pool is a case of one type.
type Routine = matrix_squares(List<Row>) | row_squares(Row)

Routine is teams.Job {
  Value = F64
  Problem = ()

  // allow(may-not-terminate): a row's team asks for no others.
  fn run(self, edit member: Member<Routine>) -> F64 {
    match self {
      :row_squares(row) => part_of(row.value, member).sum(cell => cell * cell)
      :matrix_squares(rows) => {
        side = member.rank % 2
        half = if side == 0 { rows[..rows.size / 2] } else { rows[rows.size / 2..] }
        member.split(side, (edit subteam) => {
          var total = 0.0
          for row in part_of(half, subteam) {
            // This gets whichever threads are idle, and with none it runs on this one.
            total += subteam.run(Request { preferred: 4 }, :row_squares(row)).sum()
          }

          // Only this half's members meet here.
          subteam.share(total).value.sum()
        })
      }
    }
  }
}

fn part_of<T>(items: [T], member: Member<Routine>) -> [T] {
  from items

  items[items.size * member.rank / member.size..items.size * (member.rank + 1) / member.size]
}

fn main() {
  rows = List.filled_by(8, row => Frozen.of(List.filled(1000, F64(row))))
  with teams.Pool = teams.new<Routine>(6) {
    totals = teams.serve(
      count => cores.each(count, teams.work<Routine>),
      (caller: Caller<Routine>) => caller.run(
        Request { minimum: 2, preferred: 4 },
        :matrix_squares(rows),
      ),
    )

    Console.print("{totals.size} members: top half {totals[0]}, bottom half {totals[1]}")
  }
}
