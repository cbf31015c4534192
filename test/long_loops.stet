// Runs loops of millions of pieces on real threads. It panics if a plain one's memory grows, if a
// sum depends on the team, or if pieces that never wait keep a member from seeing its deadline.
// A fold that picks its piece size has to keep both its memory and its sum the same.

import cores
import runtime
import tasks
import teams { Caller, Member, Pool, Request }

const plain_pieces = 5_000_000
const folded_pieces = 1_000_000
const picked_terms = 10_000_000

type Long = plain | fold | picking | endless

// Terms of very different sizes, whose sum depends on their order.
fn term(index: Int) -> F64 {
  F64(index * 7919 % 2001 - 1000) * 10.0.powi(index % 17) / 3.0
}

fn memory() -> Int {
  runtime.read(:memory) else panic("the runtime counts its memory")
}

Long is teams.Job {
  Value = F64
  Problem = ()

  fn run(self, edit member: Member<Long>) -> F64 {
    match self {
      :plain => {
        before = memory()
        var sum = 0
        member.each_piece(plain_pieces, 1, (edit piece) => {
          sum += piece.first
          if piece.end == plain_pieces and memory() - before > 2 << 20 {
            panic("a plain loop's memory grew with its count")
          }
        })

        F64(sum)
      }
      :fold => member.fold(
        folded_pieces,
        1,
        0.0,
        (sum, part) => sum + part,
        (edit piece) => term(piece.first),
      )
      :picking => {
        before = memory()
        member.fold(
          picked_terms,
          start: 0.0,
          (sum, part) => sum + part,
          (edit piece) => {
            if piece.end == picked_terms and memory() - before > 2 << 20 {
              panic("a fold's memory grew with its count, though it picked its piece size")
            }

            var part = 0.0
            for index in piece.first..piece.end { part += term(index) }
            part
          },
        )
      }
      :endless => {
        limit = if member.rank == 0 { 20ms } else { 1h }
        tasks.limit_waits(limit, () => member.each_piece(Int.max_value(), 1, (edit _) => {}))
        0.0
      }
    }
  }
}

fn check(caller: Caller<Long>, size: Size, expected: F64) {
  request = Request { minimum: size, preferred: size }
  if caller.run(request, :plain).sum() != F64(plain_pieces * (plain_pieces - 1) / 2) {
    panic("the indexes didn't each run once")
  }

  if caller.run(request, :fold).any(sum => sum.bits() != expected.bits()) {
    panic("a sum depended on the team")
  }

  alone = caller.run(Request { preferred: 1 }, :picking)[0]
  if caller.run(request, :picking).any(sum => sum.bits() != alone.bits()) {
    panic("a sum with a picked piece size depended on the team")
  }

  _ = caller.run(request, :endless) catch teams.Error.canceled { return }
  panic("an endless loop returned")
}

fn main() {
  var expected = 0.0
  for index in 0..folded_pieces { expected += term(index) }
  with Pool = teams.new<Long>(9) {
    teams.serve(
      count => cores.each(count, teams.work<Long>),
      (caller: Caller<Long>) => {
        for size in [4, 1, 2, 9] { check(caller, size, expected) }
      },
    )
  }
}
