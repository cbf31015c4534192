// Runs random programs of barriers, splits, loops, nested teams, failures and timeouts on real
// threads. It panics if a rule breaks. stress.tests runs the same programs in simulation.

import cores
import random
import tasks
import teams { Caller, Failed, Member, Piece, Pool, Request }

// Counts the threads that are in a job, and the arrivals at each barrier and each loop's index.
locked port Watch = Counts { enter, exit, peak, arrive, arrivals }

type Counts { working: Int = 0, most: Int = 0, by_barrier: Map<Int, Int> = Map() }

fn Counts.enter(edit self) {
  @working += 1
  @most = max(@most, @working)
}

fn Counts.exit(edit self) { @working -= 1 }
fn Counts.peak(self) -> Int { @most }
fn Counts.arrive(edit self, barrier: Int) { @by_barrier.increment(barrier) }
fn Counts.arrivals(self, barrier: Int) -> Int { @by_barrier.get(barrier) else 0 }

// Members draw the same steps from the seed.
data Program { seed: Int, depth: Int }

const any_seed = 1 << 60

Program is teams.Job {
  Value = Int
  Problem = ()

  fn run(self, edit member: Member<Program>) -> Int {
    is_lent = @depth == 0 or member.rank > 0
    if is_lent { Watch.enter() }
    follow(edit member, @seed, @depth) catch e {
      if is_lent { Watch.exit() }
      fail e
    }

    if is_lent { Watch.exit() }
    member.rank
  }
}

// allow(may-not-terminate): the depth goes up to 3.
fn follow(edit member: Member<Program>, seed: Int, depth: Int) fails teams.Error | Failed<()> {
  var rng = random.new(seed)
  for _ in 0..3 {
    step = rng.below(any_seed)
    match rng.below(if depth < 3 { 14 } else { 7 }) {
      0..=2 => {
        Watch.arrive(step)
        member.barrier()
        insist(Watch.arrivals(step) == member.size, "a member passed a barrier early")
      }
      3 | 4 => insist(is_ranks(member.share(member.rank).value, member.size), "a share was wrong")
      5 => if rng.below(8 * member.size) == member.rank { fail Failed { problem: () } }
      6 => share_out(edit member, step, depth)
      7 | 8 => {
        color = member.rank % 2
        member.split(color, (edit part) => follow(edit part, step + color, depth + 1))
      }
      9 => tasks.limit_waits(1us * (step % 50), () => member.barrier())
      10 => tasks.limit_waits(1us * (step % 50), () => share_out(edit member, step, depth))
      else => ask(step + member.rank, depth + 1, (request, job) => member.run(request, job))
    }
  }
}

// Runs a random loop, and checks what it gives. The team goes on after a piece has failed.
fn share_out(edit member: Member<Program>, seed: Int, depth: Int) fails teams.Error {
  var rng = random.new(seed)
  (count, piece_size) = (rng.below(12), teams.PieceSize.of(rng.below(4)))
  bad_index = rng.below(40)
  stride = piece_size else 1  // That's what a loop picks for so small a count.
  firsts = List.filled_by(count.ceil_div(stride), number => number * stride)
  {
    match rng.below(3) {
      0 => member.each_piece(
        count,
        piece_size,
        (edit piece) => _ = visit(edit piece, seed, bad_index, depth),
      )
      1 => {
        results = member.gather(
          count,
          piece_size,
          (edit piece) => visit(edit piece, seed, bad_index, depth),
        )
        insist(results.value == firsts, "a loop gathered the wrong results")
      }
      else => {
        results = member.fold(
          count,
          piece_size,
          List<Int>(),
          (all, first) => all + [first],
          (edit piece) => visit(edit piece, seed, bad_index, depth),
        )
        insist(results == firsts, "a loop folded the wrong results")
      }
    }
  } catch Failed(_) {
    return insist(bad_index < count, "a loop failed though no piece did")
  }

  insist(bad_index >= count, "a piece's failure was lost")
  for index in 0..count {
    insist(Watch.arrivals(seed + index) == 1, "an index didn't run just once")
  }
}

fn visit(edit piece: Piece<Program>, seed: Int, bad_index: Int, depth: Int) -> Int
    fails Failed<()> {
  for index in piece.first..piece.end {
    Watch.arrive(seed + index)
    if index == bad_index { fail Failed { problem: () } }
  }

  if depth < 3 and (seed + piece.first) % 4 == 0 {
    ask(seed + piece.end, depth + 1, (request, job) => piece.run(request, job))
  }

  piece.first
}

// Asks for a random team, and checks what it gets.
fn ask(
  seed: Int,
  depth: Int,
  run: fn(Request, Program) -> List<Int> fails teams.Error | Failed<()>,
) {
  var rng = random.new(seed)
  minimum = 1 + rng.below(1 + rng.below(4))
  length: teams.Length? = if rng.below(3) == 0 { none } else { 1us * rng.below(5000) }
  request = Request { minimum, preferred: minimum + rng.below(6), length }
  limit = if rng.below(10) == 0 { 1us * rng.below(500) } else { 1h }
  ranks = tasks.limit_waits(limit, () => run(request, Program {
    seed: rng.below(any_seed),
    depth,
  })) catch e {
    if e is teams.Error(error) {
      insist(error != :mismatch, "members got out of step")
      insist(minimum > 1 or error is :member_left | :canceled, "a minimum of 1 was refused")
    }

    return
  }

  insist(minimum <= ranks.size <= request.preferred, "a team's size wasn't what it asked for")
  insist(is_ranks(ranks, ranks.size), "a team's ranks weren't consecutive")
}

fn is_ranks(values: [Int], size: Size) -> Bool { values == List.filled_by(size, rank => rank) }

fn insist(holds: Bool, otherwise: Str) {
  if not holds { panic("{otherwise}") }
}

fn stress(size: teams.PoolSize, callers: Int, requests: Int, seed: Int) {
  with Watch = Counts {}, Pool = teams.new<Program>(size) {
    teams.serve(
      count => cores.each(count, teams.work<Program>),
      (caller: Caller<Program>) => {
        tasks.each_index(callers, who => {
          for turn in 0..requests {
            ask(seed + who * requests + turn, 0, (request, job) => caller.run(request, job))
          }
        })

        // Every thread comes back.
        everyone = Request { minimum: size, preferred: size }
        _ = caller.run(everyone, Program { seed: -1, depth: 3 }) catch Failed(_) { [] }
      },
    )

    insist(Watch.peak() <= size, "more threads worked than the pool has")
  }
}

fn main() {
  stress(1, 4, 500, 0)
  stress(4, 3, 10_000, 0)
  stress(9, 8, 2000, 0)
  stress(255, 200, 20, 0)
  stress(4, 10_000, 1, 0)
  Console.print("every rule held")
}
