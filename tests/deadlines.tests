// A routine can't choose the size of its team, so it has to hear of a deadline at any size.

import tasks
import teams { Member, Pool, Request }
import ./helpers { run }

// Works past its deadline, and then makes one of these calls.
type Overdue = barrier | share | split | nest | each_piece | gather | fold

Overdue is teams.Job {
  Value = ()
  Problem = ()

  fn run(self, edit member: Member<Overdue>) {
    // This is rank 0 of a nested team that shouldn't have started.
    if tasks.is_canceled() { return }
    tasks.limit_waits(1s, () => {
      _ = tasks.sleep(1h)
      match self {
        :barrier => member.barrier()
        :share => _ = member.share(())
        :split => member.split(0, (edit _) => {})
        :nest => _ = member.run(Request { preferred: 2 }, :barrier)
        :each_piece => member.each_piece(0, 1, (edit _) => {})
        :gather => _ = member.gather(0, 1, (edit _) => ())
        :fold => _ = member.fold(0, 1, 0, (total, _) => total, (edit _) => ())
      }
    })
  }
}

with Pool = teams.new<Overdue>(3)

test "a team of one hears of its deadline at a barrier" {
  expect run<Overdue>(1, :barrier) fails :canceled
}

test "each call that might wait reports a deadline, however much of the pool its team has" {
  expect run<Overdue>(each(1..=3), each(Overdue.all)) fails :canceled
}
