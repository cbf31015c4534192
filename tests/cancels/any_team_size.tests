// A routine can't choose the size of its team, so it has to hear of a deadline at any size, and
// giving up has to have the same effect.

import random
import tasks
import teams { Failed, Member, Pool, Request }
import ../../support/requests { exactly }
import ../helpers { agreed, run }

type Call = barrier | share | split | each_piece | gather | fold

// A member gives up by making a call under a limit of 0 s.
type Step =
  | call(Call)
  | give_up(Call)
  | count_for_a_while
  | caught(List<Step>)
  | in_subteam(List<Step>)
  | nested(size: Size, List<Step>)

// Returns how each of its `caught` steps ended.
data Script { steps: List<Step> }

Script is teams.Job {
  Value = List<Text>
  Problem = ()

  fn run(self, edit member: Member<Script>) -> List<Text> { follow(edit member, @steps) }
}

// allow(may-not-terminate): each call follows a smaller part of the script.
fn follow(edit member: Member<Script>, steps: [Step]) -> List<Text> fails teams.Error | Failed<()> {
  var endings = List<Text>()
  for step in steps {
    match step {
      :call(call) => make(edit member, call)
      :give_up(call) => tasks.limit_waits(0s, () => make(edit member, call))
      :count_for_a_while => endings.push("{count_for_a_while(edit member)}")
      :caught(inner) => endings += (follow(edit member, inner)
          + ["done"]) catch teams.Error(error) {
        [error.name]
      }
      :in_subteam(inner) => endings += member.split(0, (edit part) => follow(edit part, inner))
      :nested(size, inner) => endings += member.run(exactly(size), Script { steps: inner })[0]
    }
  }

  endings
}

fn make(edit member: Member<Script>, call: Call) fails teams.Error | Failed<()> {
  match call {
    :barrier => member.barrier()
    :share => _ = member.share([])
    :split => member.split(0, (edit _) => {})
    :each_piece => member.each_piece(3, (edit _) => {})
    :gather => _ = member.gather(3, (edit _) => [])
    :fold => _ = member.fold(0, start: 0, (total, _) => total, (edit _) => [])
  }
}

// Returns how many indexes the team ran before its members gave up on a loop.
fn count_for_a_while(edit member: Member<Script>) -> Int fails teams.Error | Failed<()> {
  var ran = List<Text>()
  tasks.limit_waits(50ms, () => member.each_piece(100, (edit piece) => {
    _ = tasks.sleep(10ms)
    ran.push("{piece.first}")
  })) catch teams.Error.canceled {}

  member.share(ran).value.sum(indexes => indexes.size)
}

// Works past its deadline, and then makes one of these calls.
type Overdue = barrier | share | split | nest | each_piece | gather | fold

Overdue is teams.Job {
  Value = ()
  Problem = ()

  fn run(self, edit member: Member<Overdue>) {
    // This is rank 0 of a nested team that shouldn't have started.
    if tasks.is_canceled() { return }
    tasks.limit_waits(1s, () => {
      _ = tasks.sleep(1h)
      match self {
        :barrier => member.barrier()
        :share => _ = member.share(())
        :split => member.split(0, (edit _) => {})
        :nest => _ = member.run(Request { preferred: 2 }, :barrier)
        :each_piece => member.each_piece(0, 1, (edit _) => {})
        :gather => _ = member.gather(0, 1, (edit _) => ())
        :fold => _ = member.fold(0, 1, 0, (total, _) => total, (edit _) => ())
      }
    })
  }
}

with Pool = teams.new<Script>(4)

test "a team of one hears of its deadline at a barrier" with Pool = teams.new<Overdue>(3) {
  expect run<Overdue>(1, :barrier) fails :canceled
}

test "each call that might wait reports a deadline, however much of the pool its team has"
    with Pool = teams.new<Overdue>(3) {
  expect run<Overdue>(each(1..=3), each(Overdue.all)) fails :canceled
}

test "a team whose loop was canceled can't share a partial answer" {
  expect agreed(each(2, 1), Script { steps: [:count_for_a_while] }) fails :member_left
}

test "no team meets once its members have given up" {
  size = each(2, 1)
  steps: List<Step> = [:caught([:give_up(each(Call.all))]), :caught([:call(each(Call.all))])]
  expect agreed(size, Script { steps }) == ["canceled", "member_left"]
  expect agreed(1, Script { steps: [:nested(size, steps)] }) == ["canceled", "member_left"]
  expect agreed(size, Script { steps: [:in_subteam(steps)] }) == ["canceled", "member_left"]
}

test "giving up in a subteam or a nested team leaves the outer team able to meet" {
  inner: Step = each(:in_subteam([:give_up(:barrier)]), :nested(1, [:give_up(:barrier)]))
  expect agreed(each(2, 1), Script { steps: [:caught([inner]), :caught([:call(:barrier)])] })
    == ["canceled", "done"]
}

fn random_steps(edit rng: random.Rng, depth: Int) -> List<Step> {
  List.filled_by(1 + rng.below(4), _ => {
    call = Call.all[rng.below(Call.all.size)]
    step: Step = match rng.below(if depth < 3 { 7 } else { 4 }) {
      0..=2 => :call(call)
      3 => :give_up(call)
      4 | 5 => :in_subteam(random_steps(edit rng, depth + 1))
      else => :nested(1, random_steps(edit rng, depth + 1))
    }

    if depth == 0 or rng.below(3) > 0 { Step.caught([step]) } else { step }
  })
}

test "each call of any script ends the same way in a team of any size" (seed: u32) {
  var rng = random.new(seed)
  steps = random_steps(edit rng, 0)
  expect agreed(1, Script { steps }) == agreed(2 + rng.below(3), Script { steps })
}
