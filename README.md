# teams
When one parallel routine calls another, and each starts threads of its own, a program soon has far more threads than cores. This package gives such routines one pool to share. A routine asks for a *team* with a minimum and a preferred size, and gets ranked members that start together. They have a private barrier, and can share out a loop, split into subteams or ask for *nested* teams of their own. However deep that goes, no more threads work than the pool has.

## A first program
Add the package with `stet add PATH acme/teams`, and write `may use Clock, tasks` under its entry in package.stet. This program adds up a multiplication table. One team shares out the rows, and each of its members asks for a nested team to add up a row.

```stet
import cores
import acme/teams { Caller, Member, Request }

// Each routine that uses the pool is a case of one type.
type Routine = sum_table(size: Int) | sum_row(row: Int, size: Int)

Routine is teams.Job {
  Value = Int   // What each member returns.
  Problem = ()  // The job's own failure, which it raises with `fail teams.Failed { problem }`.

  // allow(may-not-terminate): a row's team asks for no others.
  fn run(self, edit member: Member<Routine>) -> Int {
    var sum = 0
    match self {
      :sum_table(size) => for row in member.rank..size by member.size {
        // The minimum is 1, so this never waits. It gets whichever threads are to spare.
        sum += member.run(Request { preferred: 4 }, :sum_row(row, size)).sum()
      }
      :sum_row(row, size) => for column in member.rank..size by member.size { sum += row * column }
    }

    sum
  }
}

fn main() {
  with teams.Pool = teams.new<Routine>(4) {
    sums = teams.serve(
      count => cores.each(count, teams.work<Routine>),  // A package can't start threads itself.
      (caller: Caller<Routine>) => caller.run(Request { preferred: 2 }, :sum_table(100)),
    )

    Console.print("{sums.sum()}")  // 24502500
  }
}
```

Save it as main.stet, and run it with `stet run main.stet`. Each member works out its part from its rank and the size of its team, so the answer is the same however many threads each team gets. Write your own routines in that way, and any number of callers can run them at once.

Each member gets a copy of the job, so keep large data in a `Frozen`. demo/main.stet shows that, and a split.

## The calls
| Call | What it does |
|-|-|
| `teams.new<Job>(size)` | Makes a pool of 1 to 255 threads. |
| `teams.serve(start_threads, body)` | Runs the pool while `body` runs. Call it from main's own task. `body` has a thread of its own, and its tasks can all use the `caller`. |
| `caller.run(request, job)` | Waits for a team, runs the job on each member, and returns their values in order of rank. |
| `member.run(request, job)` | Does the same from inside a team. The member's own thread becomes rank 0. |
| `member.rank`, `member.size` | Say which part of the work is this member's. |
| `member.barrier()` | Waits for the whole team. |
| `member.share(value)` | Does so too, and returns every member's value. |
| `member.split(color, body)` | Runs `body` in the subteam of the members that passed the same color. |
| `member.each_piece(count, piece_size, body)` | Shares out a loop, whose pieces each run `body` on whichever member is free. |
| `member.gather(count, piece_size, body)` | Does so too, and returns every piece's result in order. |
| `member.fold(count, piece_size, start, combine, body)` | Does so too, and combines `start` with each result in order. |
| `member.each_piece(count, body)`, `member.gather(count, body)`, `member.fold(count, start: start, combine, body)` | Do the same, with a piece size that the loop picks. Here `start` needs its label. |
| `piece.first`, `piece.end` | Give a piece's indexes, from `first` up to but not including `end`. |
| `piece.run(request, job)` | Runs a nested team from inside a piece, as `member.run` does. |

If a member ends early, the others' barriers fail with `:member_left`, and the caller gets the failure that caused it. Members that make different calls at one meeting all get `:mismatch`. A wait that's canceled or runs out of time fails with `:canceled`.

## Shared loops
Equal shares only suit even work, and a sum of each member's part changes with the size of the team. A shared loop has neither fault. Every member calls it, and whoever is free takes the next piece.

```stet
// Adds up the lower triangle of a matrix. Every member gets the same sum, to the last bit, in a
// team of any size.
fn lower_sum(edit member: Member<Routine>, rows: [List<F64>]) -> F64 {
  member.fold(rows.size, start: 0.0, (total, part) => total + part, (edit piece) => {
    var part = 0.0
    for row in piece.first..piece.end { part += rows[row][..=row].sum() }
    part
  })
}
```

With no piece size, the loop picks one from the count alone, so a team of any size gets the same pieces. There are at most 1,000, and at least 256, or one for each index if the count is smaller. That suits a routine that doesn't know how large its input will be. It's still worth giving a size, as in `member.fold(rows.size, 16, 0.0, …)`, if:
- The whole loop is only a fraction of a millisecond's work, and runs often. Handing out a few hundred pieces costs a team of four up to about 60 microseconds.
- Each piece has a setup cost, or has to line up with blocks of your data.
- You need to know which indexes each gathered result is for, such as one result for each index. A picked size only gives you that while the count is small.
- Most of the work is in a few neighboring indexes, or a long loop has to stop soon after a cancel or a failure. A picked piece can be a 256th of the count, and isn't interrupted.
- A sum of floats has to match, to the last bit, one that was made with a certain piece size.

Whether or not you give a size, a loop works the same way:
- **The same answer.** It depends on the piece size, so if you give one, don't work it out from `member.size`. A piece's result has the job's `Value` type, here `F64`. `gather` and `fold` keep all the results until the loop ends, while `each_piece` keeps nothing.
- **Inside a piece.** The body can read and change its member's own variables, and nest teams with `piece.run`. The compiler doesn't let it use `member`, so it can't meet its own team. If it needs the rank, put that in a variable first.
- **Meeting.** No piece starts until the whole team has called the loop, and it returns when all of them have ended. Members that differ in form, count or piece size, or that make another call, all get `:mismatch`. So do members of which only some give a piece size, even if it's the one that the loop would pick.
- **Failures.** Once a piece fails, no more are handed out, and those under way run to their end. Every member gets the failure of the lowest piece that failed, and the team can still meet.
- **Cancels.** A member that's canceled gets `:canceled` when its piece ends, and from then on nobody takes another. The others get `:member_left`, as at a barrier, each without waiting for any piece but its own.

## Who gets the threads
Teams start oldest first, and idle threads are gathered for the oldest request until there are enough for its minimum. If every nested request has a minimum of 1 and you declare no lengths, that's nearly all that you need to know.

**A short job can jump the queue.** A request may declare the longest that its job will take, as in `Request { preferred: 2, length: 5ms }`. It then borrows the idle threads if it will end before the oldest could start. The pool judges that by when the running teams are *due*, which is when their own declared lengths run out, so declare those too. A length includes the team's waits for its nested teams. An inner routine needn't know its length to jump, since it counts as ending when the first of its *ancestors* is due. Those are the teams that it's nested in.

**A nested request with a minimum of 1 never waits, and is never refused.** It takes the threads that are to spare. A request with a larger minimum may wait for other teams. Either kind can go ahead of the oldest, if it's short enough or the oldest needs its ancestors' threads. It gets just its minimum if it could hold up another team's nested request, or an older one under its own outside team that's short of threads.

**A younger nested request gives way to an older one** under the same outside team, if it could delay that one. If its minimum is over 1, it waits beside the idle threads for as long as that team's own nested teams are going to free enough for the older one.

**A nested minimum that can't be met is refused,** and the request is never given fewer members.

| Error | When a request gets it |
|-|-|
| `:too_large` | It needs more threads than the pool has, or some that its ancestors hold. |
| `:deadlock` | It and other requests would wait for each other's threads forever. |
| `:would_delay` | It's inside a job that has jumped by its length, declared or inherited, and the team that was passed is still waiting. It would have to wait for something other than that job's own nested teams, or an older request that it gives way to. |

## Limits
### Lengths and waiting
- **Lengths are taken on trust.** Nothing stops a job that overruns, and the oldest team then starts late. Declare the longest that a job can take with its minimum of members.
- **A generous length lets long jobs jump.** If a team declares an hour and ends after 3 s, a job of 50 minutes may have jumped, and the oldest still waits for it. Small nested jobs that declare more than their team has left can also keep an older request short of threads until that team is due. Keep lengths close to the truth, and leave out one that you can't estimate.
- **A jump can't foresee later requests.** It's judged by the lengths that have been declared and the requests that have been made by then. If a team first asks for a nested minimum afterward, it may have to wait for the job that jumped, and the oldest may then start late. A routine that has to end on time should nest with a minimum of 1, or ask for all its threads at the start and `split` them.
- **A team with no length can keep another's nested request waiting beside idle threads.** It might end at any moment, so those threads are kept for the oldest for as long as it runs. Declare a length for each team that runs long, or nest with a minimum of 1.
- **A nested minimum can be too large on an idle pool, and be served on a busy one.** A team that prefers the whole pool gets it when the pool is idle, which leaves nothing for its nested teams. Have it prefer few enough members to leave room, or nest with a minimum of 1.

### Cancels and deadlines
- **A caller's deadline doesn't stop its team.** The caller gets `:canceled` at once, but a team that has started runs on, and `serve` waits for it. To stop the work, put `tasks.limit_waits` inside the job, or around `serve`.
- **A pool that's closing can cut a team short.** The pool closes when `serve`'s body returns. If a team's caller was canceled or stopped, its further requests for threads then fail with `:canceled`, and nobody is told. If the work has to be finished, have the body wait for it.
- **A limit on CPU time or memory may stop a caller anywhere in `caller.run`,** as one in `tasks.isolated` does. Its team then starts with all its members or never starts, and the pool carries on. Don't take a stopped call to mean that the job didn't run.
- **A cancel or a limit around `member.run` reaches only rank 0,** which still waits for the rest of its team. Stet lets a canceled task in a package sleep for just 5 s more. After that the leader keeps a core busy until its team has ended, and the runtime logs warnings. Its other tasks keep running, so have one of them tell the team to stop, or put the limit inside the nested job.
- **Don't put `teams.work` inside `tasks.isolated`.** The runtime would stop a canceled thread that had to wait for over 5 s in that way. Isolate the callers instead.
- **A deadline around `serve` can make it take far longer, if the pool has more threads than cores.** From 5 s after the cancel, each thread that's waiting for the rest of its team keeps a core busy, and slows those that are still working. Give the pool no more threads than cores, or put the deadline inside the job.
- **A panic in a job ends the program.** Report a failure that you expect with `fail teams.Failed { problem }`.

### Ports and results
- **A `with` around `member.run` reaches only rank 0, and one around `caller.run` reaches no member.** The other members use the providers that are around `serve`. Provide a port there, or inside the job's own `run`, or pass the value in the job.
- **A fold isn't repeatable if its pieces depend on a nested team's size,** since that varies with how busy the pool is. Adding up the floats that a nested team's members return is one way to depend on it. Have the nested team fold too, and use rank 0's value.

### CPU time and delays
- **A waiting thread spins for up to a millisecond before it sleeps,** so a busy pool uses all the CPU time of its cores. It stops spinning while it seems to have more threads than cores. Use a smaller pool to leave room for other work.
- **While the queue is long, outside callers are woken in rounds,** so one may get its values about half a millisecond after its team has ended. If that matters, run a series of small routines from one member.

## Speed
`stet build matrices/main.stet -o tmp/matrices && tmp/matrices` times the pool, and then solves batches of linear systems with a parallel routine that calls two others. The outer one hands out the systems by a gathering loop. These are the middle of nine runs on a noisy virtual machine with four cores, where the microseconds vary threefold between runs.

```text
microseconds, for a team of               1        2        4
form and end a nested team             0.02     2.25     3.82
the same from outside the pool         2.80     3.88    26.09
barrier                                0.01     1.10     2.76
share                                  0.04     1.42     2.72
split in two                           0.01     1.37     4.21
an empty loop                          0.02     2.15     5.26
each further piece                     0.01     0.05     0.07
the same in a gathering loop           0.01     0.05     0.07
cores.each, with no pool               0.93    12.76    14.22

milliseconds, for systems x rows      1x600    2x400   16x200  2000x32
one thread                            183.8     73.7     60.9     84.0
only the outer routine parallel       177.3     53.4     23.7     25.2
only the inner ones parallel           59.7     29.1     42.4     90.1
both, on 16 threads                    55.2     54.4     80.7     68.6
both, on a pool of 4                   55.2     35.0     21.8     22.8

milliseconds, for 16x200 then 48x32
equal shares                           56.9
a shared loop                          23.9
```

Either level alone is slow on some shape of batch, and giving every routine its own four threads is slow on the small matrices. A pool of four avoids both. It does worst on the batch of two, where the first inner routine to ask takes both spare threads. Forming a team is quickest from inside the pool, since an outside request is first handed to one of its threads. So run a series of small routines from one member.

A loop costs about two barriers, and each piece takes its team's lock once. That time is the whole team's, so give a piece a few microseconds of work or more. The last batch has its 16 large systems first, so with equal shares one member gets them all, while the loop spreads them over the team.

A team of four folds ten million cheap terms in 0.006 s and 13 MB if the loop picks its piece size, just as with a size of 40,000. With a size of 1 it takes 1.2 s and 164 MB.

`stet build matrices/load.stet -o tmp/load && tmp/load` times a library's heavy use of a pool. These are the middle of seven runs on the same machine, and most of each time is the jobs' own work.

| Load | Seconds |
|-|-|
| Each of those four batches, 20 times | 2.9 |
| 100,000 nested teams, with four rounds of 1 to 50 microseconds of work | 16.3 |
| 100,000 requests from 100 callers at once | 1.38 |

Jumping or leaving the queue costs about the same however long it is. 100,000 empty jobs take about half a second to jump, with or without another 100,000 waiting ahead of them. slow/long_queues.stet times that, and needs four idle cores.

## Working on the package
Run `stet test` as you work. A change is finished when `stet prove --thorough` and `stet test --thorough --scripts` pass. NOTES.md has the rules that must always hold, and the finer ones that this page leaves out.

| Files | What they hold |
|-|-|
| teams.stet, pieces.stet | These have the calls that users make. teams.stet names the other parts of its module, which run the threads. |
| scheduler.stet and its parts | They decide who gets which threads. Start at `Scheduler.choose`. |
| meetings.stet, loops.stet, tray.stet | They keep the state of barriers, loops and callers' results, as plain data. |
| X_terms.stet | These define the terms that a module's claims use. |
| X.tests | These test one module from the inside. |
| tests/ | These test the whole package in simulated time, with folders for the queue, loops and cancels. The queue's also has a plain model of the scheduler. |
| test/, slow/ | These are scripts that need real threads or the compiler. Run those in slow/ by hand. |
| demo/, matrices/, support/ | These are an example, the benchmarks, and a helper that they share with the tests. |

## What's proved and what's tested
In short, it's proved that no thread is lent to two teams, that the ranks which a team is sent are distinct and consecutive, and that no request is queued if it needs its ancestors' threads. It's also proved that a job only jumps if the oldest couldn't start before it ends, going by what has been declared and asked for by then.

The proofs are about the pool's bookkeeping: who is lent which threads, when a barrier opens and which piece comes next. They hold for any pool and any requests, but each covers one step at a time. That real threads carry out those steps rightly, in whatever order they run, is only tested. So is the time that anything really takes, since the rules on the queue go by declared lengths alone.

### Proved
**Threads** (scheduler.stet)
- Each of the pool's threads is either idle or lent to exactly one team, and no other thread is lent.
- A team is lent only idle threads, no fewer than it needs and no more than it prefers.

**The queue** (waiters.stet, lengths.stet, scheduler.stet and its parts, desk.stet)
- A request stays in the queue, unchanged, until it's started, refused or withdrawn.
- The oldest request starts whenever enough threads are idle.
- Given a number of threads and a length, the queue finds the oldest outside request that fits both. That it's given the longest length which could jump is only tested.
- Another request is lent threads first in only two cases:
  - The oldest couldn't start before that request ends anyway. It needs threads that are held by the ancestors of either, or by teams that are due no sooner.
  - The oldest needs threads back from teams that are waiting for nested requests, and this is one of those requests. The oldest might do without some of the other teams, whose requests are no shorter, but not without this one's as well.
- A job that jumps by its length also ends before any other team's nested request could start. That protects only the requests that are short of threads, unless the oldest is waiting for one to be served. Any other request that goes first either meets the same test, or gets just its minimum.
- While a nested request is short of threads, a younger one under the same outside team that could delay it is lent no more than its minimum. It *gives way*, and is lent nothing, if the older one can be met from the idle threads and those of that team's nested teams in which no request is waiting.
- While the team that a job jumped ahead of is waiting, a request inside that job waits only for the job's own nested teams, or to give way.
- A request counts as ending when its own length runs out, or when the first of its ancestors is due, if that's sooner and hasn't gone by. Each decision uses the clock's latest reading.
- A team's length counts from when it's lent its threads, and it's never due after its ancestors. A team that declared no length is never due.

**Nesting** (scheduler.stet and its parts, teams.stet)
- A request is refused as too large exactly when it needs more threads than its ancestors leave. So no waiting request needs their threads.
- Once enough threads are idle for it, a nested request isn't left behind an oldest request that needs its ancestors' threads. Nor is it left waiting, or refused with `:would_delay`, if it's short enough to jump. In both cases, it does wait while it's giving way.
- The queue never holds back or refuses a nested request with a minimum of 1.
- Requests are never left in a deadlock. One is only refused as a deadlock if it needs threads that would never come back, however many others were served, and it's the youngest such request.
- A nested request only bypasses the queue if it couldn't have had a second member, and either it declared no length or its ancestors hold the whole pool.

**Ranks** (forming.stet, meetings.stet)
- Each thread that's lent to a team is sent one rank. The ranks are distinct and consecutive. They start from 0, or from 1 in a nested team, whose rank 0 is the member that asked.
- Given the same list of everyone's colors, members that chose one color get the same subteam, with distinct and consecutive ranks in their old order.

**Barriers, in a team of two or more** (meetings.stet, attending.stet, letters.stet, teams.stet)
- A barrier, share or split opens exactly when as many threads have come as the team has members, all with the same call, and nobody has left or given up.
- `member.barrier` only succeeds once it has been told that a barrier opened.
- A share or a split hands out just what was brought to it, in order of rank. So does the end of a team, with its members' values and failures.
- Nothing is left over from one barrier to the next, or from one team to the next, and one team's calls never change another's barrier.

**Loops** (loops.stet, loop_terms.stet, meetings.stet)
- Each index below the count is in exactly one piece, and no other index is in any. Pieces are consecutive, and all but the last have the full size.
- A piece size that's given is kept. One that's picked makes at most 1,000 pieces, and at least 256, or one for each index of a smaller count. In a team of up to 32, such a piece is a single index, or at most an eighth of a member's equal share.
- In a team of two or more, no piece is handed out until every member has called the loop with the same form, count and piece size, which all of them gave or none did. None is handed out once a member has left or given up.
- Pieces are handed out lowest first, each once, until there are no more or one has been handed back as failed. A plain loop keeps no results.
- If each piece's outcome depends only on its range, the order in which pieces end makes no difference. The loop ends with the failure of the lowest piece that fails, or else with every piece's result in order. That's proved with whole numbers for results and failures, which the code never looks at. It doesn't cover a piece whose result depends on its member's variables, or on the size of a nested team.

**Results for outside callers** (tray.stet, teams.stet, workers.stet)
- A caller collects just the result that was left for its own request, and only once. No other caller loses or changes it. It's only thrown away if its own caller has given up, or is found to have been stopped.
- Unless its caller has given up, each result comes with a signal to wake that caller, either at once or in the next round. A round that's owed is never skipped.
- `caller.run` never starts a member or answers another request itself, so stopping a caller can't leave that half done.

### Checked on every call
The program panics if a thread comes to one barrier twice, if it's sent a second message before it has read the first, if a member's rank isn't below its team's size, or if a loop would end with a piece still under way, or succeed with one that nobody took.

### Only tested
- **That the parts are joined up rightly.** These run in many simulated orders, and test/stress.stet runs random nested programs on up to 255 real threads, with up to 10,000 callers.
  - Each request reaches the queue as it was made, and the queue is looked at again after every change.
  - The threads do as was decided, so no more of them work than the pool has.
  - Each message and each signal to wake reaches the right thread, and is about the barrier that it's at.
  - A member uses the rank, the ancestors and the due time that it was sent, in a subteam too, and a member that asks for a nested team takes its rank 0.
  - `share` and `split` pass on the member's own value or color, and use what comes back.
  - No two running teams or callers are mistaken for each other, and each team's result is left for its own caller, and turned into the right values or failure.
- **A team of one.** It has nobody to wait for, so it bypasses the proved barrier. tests/cancels/any_team_size.tests checks that giving up has the same effect there as in a larger team.
- **What happens over time.** Teams get as many idle threads as they prefer unless that could hold up another, a request gets the threads that younger ones left for it, short outside jobs do get to jump, and oldest first, one refusal ends a deadlock, a team that bypasses the queue changes nothing for the others, and every request is served or refused in the end. A plain model checks each of the queue's decisions. The oldest starts on time if jobs keep to their lengths, but that's tested in simulated time, where deciding costs nothing. scheduler.tests has requests jump and leave a queue of 200,000, and slow/long_queues.stet times that on real threads.
- **Waiting, failures and cancels.** teams.tests sets threads spinning, and wakes or cancels them at each kind of wait, in many simulated orders. A canceled leader that waits over 5 s for its team, and its other tasks, are only tested on real threads.
- **A member's part in a loop.** It plans the loop from just the count and any piece size that it was called with, so that a team of any size gets the same pieces. It runs each piece that it's given on the right range, hands back how that ended, stops when it's canceled, folds the results in order, and is never left hanging. The tests in tests/loops/ try those, most in many simulated orders. test/long_loops.stet runs millions of pieces on real threads, and watches the memory of a plain loop, and of a fold that picks its piece size. test/meeting_in_piece.sh checks that the compiler refuses a piece that meets its team.
- **Stopped callers.** tests/cancels/stopped_callers.tests stops one at each of its calls to the pool. Scripts in test/ stop them with real limits, and check that the values they leave behind are freed.
- **This page.** test/first_program.sh runs the first program, alone and with two callers at once. Tests in tests/ show most of the limits, but not those on CPU time.
