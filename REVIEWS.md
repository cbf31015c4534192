# Reviews
## 2027-01-08, of commit f10299b
I found two bugs, and changed no code. Times are from built programs on four cores, and the pool has 4 threads. A team "of N" has a minimum and a preferred size of N.

### Bugs
**1. Jumping a long queue takes quadratic time, and can make the oldest team late.**

Input, with each request made by a task of its own, as by `tasks.each_index`:
1. A team of 2 that declares `length: 1h` is running.
2. A team of 4 is asked for, and waits.
3. N empty jobs are asked for with `Request { preferred: 1 }`. They declare no length, so they wait too.
4. N more are asked for with `Request { preferred: 1, length: 1ms }`. They may all jump.

The jobs of step 4 should take about as long as they do without step 3, since the pool has the same two threads for them.

| N | Step 4 took | Without step 3 |
|-|-|-|
| 10,000 | 0.27 s | 0.05 s |
| 30,000 | 2.8 s | 0.14 s |
| 100,000 | 38 s | 0.45 s |
| 200,000 | 158 s | 0.81 s |

The running team is slowed too, and so the oldest is delayed by jobs that jumped, which SPEC.md and rule 5 of NOTES.md rule out. Have the team of 2 declare `length: 3s`. Its rank 0 sleeps for 0.5 s, and then 10,000 times runs an empty nested job with `Request { preferred: 2 }` and computes for 100 microseconds. Make steps 2 to 4 at 10, 20 and 30 ms, with N = 50,000. The team of 4 should start by 3 s, and without step 4 it starts at 1.6 s. It started at 3.9 s, in both of two runs. With N = 20,000 it started at 2.1 s.

**2. A team of one can still meet after its member has given up.** This one is minor.

Input: a member runs `tasks.limit_waits(0s, () => member.barrier())`, catches the `:canceled`, and calls `member.barrier()` again. That should fail with `:member_left`, since NOTES.md says that once a member "has given up at a barrier", "its team can't meet again". It does in a team of 2, but in a team of 1 it passes.

A canceled loop does the same. Each member counts the indexes that it runs, in a plain loop of 100 that take 10 ms each, under a limit of 50 ms. It catches the `:canceled`, and returns the sum of `member.share(count)`. A team of 2 fails with `:member_left`, but a team of 1 succeeds with 5. So a routine with a minimum of 1 gets an error or a partial answer, depending on how busy the pool is.

### For the owner to decide
These follow README.md or NOTES.md, but could hurt a user.
- **A generous length lets long jobs jump.** A team of 2 declares an hour and ends at 3 s. A job of 50 minutes jumps at 2 s, so the oldest, a team of 4, starts at 3,002 s and not at 3 s. `length: forever` lets a job of 1,000 hours jump, where no length would let none.
- **A late nested minimum makes the oldest late, though every length was honest.** A team of 2 declares 100 s, and at 5 s asks for a nested team of 3 that works for 90 s. A job of 90 s jumped at 2 s, so the oldest starts at 182 s and not at 95 s.
- **A nested request can wait for an hour beside idle threads.** Teams A and B have one thread each, and B runs for an hour with no declared length. The oldest needs 3 threads, which either team's end would give it. At 2 s, A asks for a nested team of 2 for a second's work. That request and the oldest both start at 3,600 s, even if A and its request declare lengths. If B declares its hour too, they start at 2 s and 3 s.
- **A caller's deadline doesn't reach its team.** A caller gave up on an endless `each_piece` after 200 ms. The team kept all four cores busy, and `serve` hadn't returned when I ended the program at 12 s. A deadline around `serve`, or inside the job, stops the same loop on time.
- **A canceled leader uses a whole core after 5 s.** One whose nested team slept for 9 s used 3.9 s of CPU time, and the runtime logged "cleanup failed". The answer was right.
- **Many callers with different deadlines give up late.** Of 100,000 waiting callers with random limits of 1 to 2 s, the last got its `:canceled` at 6.5 s. A team behind them that could have started at 4 s started then too. With one limit of 2 s for all, the last gave up at 2.2 s, and 10,000 callers were on time either way.
- **A fold isn't repeatable if its pieces add up a nested team's values,** since that team's size varies. Pieces that each summed `piece.run(Request { preferred: 4 }, …)` gave three different floats in 400 runs. Rule 10 allows it, but "The same answer" in README.md names only the piece size.

### What else I tried, and found right
- README.md's first example, in a project of its own with the package added, on four cores and on one.
- The random programs of test/stress.stet with 55 new seeds, each in 11 pools of 1 to 255 threads. Fifteen of the seeds ran on one core.
- Folds with a known answer in teams of 1 to 4, for counts around 0, 256, 512, 768 and the largest, with picked sizes and with given ones up to the largest. Sums of floats were the same to the last bit, in 40 runs at each of seven counts.
- Deadlines and races that end a loop which never sleeps, 3,000 nested requests in a row that time out, and 20,000 whose limits fall as their teams form.
- Nesting 50,000 deep, and 10,000 deep with lengths, and splitting 5,000 deep.
- A job that would end just when a team is due, and one a second longer. A length of 0, and the largest preferred size.
- Canceling 100,000 waiting callers at once, and barriers and nested requests with far more threads than cores.

## 2027-01-08, second review, of commit 46e94e0
I found two more bugs, and changed no code. The code hasn't changed since the first review, so its two are still open. Times are from built programs on four cores, and the pool has 4 threads unless another size is given.

### Bugs
**3. Small nested jobs can starve a request from their own team, so the oldest starts late or never.**

Input, in a pool of 5:
1. A team of 3 declares `length: 5s`.
2. Its ranks 1 and 2 start 50 ms apart. Each runs 40 nested jobs in a row, which sleep for 100 ms, with `Request { preferred: 2, length: 110ms }`.
3. At 0.1 s, a team of 5 is asked for from outside. It's the oldest from then on.
4. At 0.2 s, rank 0 asks for a nested team of 3, which sleeps for 4 s.

The team of 5 should start by 5 s, since SPEC.md lets a small job jump only if it won't delay the oldest. It starts at 4.2 s if the small jobs prefer one member, and at 4.3 s if it's asked for at 0.4 s. It started at 8.1 s: the small jobs kept being lent the spare threads, which they only preferred, and rank 0's request waited until they ran out. They do the same if they declare no length.

Now have ranks 1 and 2 go on until rank 0 sets a flag in a locked port, after its nested team has ended. With the team of 5 asked for at 0.4 s, everything ends at 4.3 s. With it at 0.1 s, the program was still running when I killed it at 120 s. Rule 6 of NOTES.md says that every request is served or refused.

NOTES.md does say that a request "under the same outside team" isn't protected. I count this as a bug even so, since SPEC.md and rule 6 make no such exception.

**4. Five seconds after a leader is canceled, its other tasks stop running, which can hang the program.**

Input: a member runs these two by `tasks.all`.
- `tasks.limit_waits(1s, () => member.run(Request { minimum: 2, preferred: 2 }, :inner))`. Each inner member runs `while not Flag.is_raised() and tasks.sleep(10ms) is :woke {}`, where `Flag` is a locked port.
- A watchdog, which sleeps for 7 s and then raises the flag. A job needs something like it to stop a nested team, since the limit reaches only rank 0.

The job should return at 7 s, as it does with a limit of 100 s, and rule 6 says that nothing hangs. With a watchdog of 5 s it returns at 5 s. With 7 s, the runtime logged "cleanup failed", the watchdog never woke, and the program hadn't ended when I killed it at 60 s, in three runs of three. NOTES.md says that such a member spins, but not that its other tasks stop.

### For the owner to decide
I tried each of these. README.md and NOTES.md allow them or say nothing, but they could hurt a user.
- **A `with` around `member.run` reaches only rank 0.** Main provides a port whose `scale()` is 1. A job provides one whose `scale()` is 1000, and inside that `with` runs a nested team that returns `scale()`. A team of 4 returned `[1000, 1, 1, 1]`, and a team of 1 returned `[1000]`, with no warning from `stet check`. A `with` around `caller.run` reaches no member. With a locked counter there, check does warn, and a nested loop of 1,000 indexes counted 246.
- **A team that outlives `serve`'s body is cut off partway, and nobody is told.** A job makes ten nested requests of 100 ms each, with `Request { preferred: 2 }`. Its caller was stopped by a CPU limit at 250 ms, and the body returned. Three of the ten steps ran, and `serve` succeeded. It's the same if the caller is canceled. NOTES.md allows that, but README.md says that a stopped caller's team "runs whole or never starts".
- **README.md's first example fails if two callers run it at once.** One of the two got `:deadlock` in all of 1,000 tries. Users tend to copy the first example, and this one nests with a minimum of 3.
- **A routine can fail on an idle pool and succeed on a busy one.** A team that prefers 4 asks for a nested team of 2. That's `:too_large` on an idle pool, but is served if another team held two threads when the first one started.
- **A deadline around `serve` can make it take far longer, if the pool has more threads than cores.** In a pool of 64, one member of a team of 64 computes for 10 s, and the others return at once. `serve` returned at 10 s without a deadline, and at 74 s with one of 1 s. With 16 threads it took 23 s, and with 4 it took 10 s.

### What else I tried, and found right
- Serving one pool 5,000 times under deadlines of 0 to 600 microseconds, each followed by a full team in a fresh `serve`. A deadline around 254 nested teams that were meeting, 20 times in a pool of 255.
- 6,000 random programs in simulated time, which nest up to three deep with a minimum of 1, and declare exact lengths or none. Neither nesting nor later jobs changed the second in which the oldest started.
- Up to 240 teams in a pool of 255, each making 20 nested requests, with and without lengths and a large team waiting. None was refused, and the slowest run took 3 s.
- 300 callers that were stopped by limits on memory or CPU time, with short deadlines too, while their teams read their `Frozen` data.
- A million requests from a canceled caller, and from a canceled member. `cores.compute` in every member of a team of 255, and `caller.run` inside `cores.map`.
- README.md's `lower_sum` against known sums, in teams of 1 to 4.
- The compiler refuses a job that builds its own `Caller`, `serve` outside main's task, and a `fold` that leaves out both the piece size and the label on `start`.
