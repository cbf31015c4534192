# Notes
## Rules that must always hold
1. No more threads work at once than the pool's size, and no thread is lent to two teams.
2. My team has between my minimum and my preferred number of members, and their ranks are 0, 1, 2 and so on, each once. A subteam's ranks are too.
3. Nobody gets past a barrier until the whole team has reached it, and other teams have no effect on it.
4. My nested request never waits for threads that its ancestors hold.
5. A length, declared or inherited, lets a request jump only if it won't delay the oldest waiting team, going by what has been declared and asked for.
6. Nothing hangs. Every request is served or refused, and nobody is left at a barrier or in a loop, whatever the other members do.
7. A caller that's stopped costs the pool no threads, and leaves nobody else hanging.
8. A request that goes ahead of the oldest never holds up a waiting nested request with threads that it only prefers. That protects any other team's request, and an older one in its own team that's short of threads.
9. A loop that succeeds has run every index exactly once, and in at most 1,000 pieces if it picked its own piece size.
10. If each piece's outcome depends only on its range, a loop's result or failure is the same to the last bit, whatever the team's size and timing.
11. Giving up has the same effect in a team of any size.
12. Jumping or leaving the queue costs about the same however long the queue is.

## Other rules
- A nested request whose minimum can't be met is refused, and never given fewer members. One with a minimum of 1 is never refused and never waits.
- No member starts until every member has a thread of its own. One whose thread was asleep begins some microseconds later, and a barrier removes that gap.
- A declared length includes the team's waits for its nested teams.
- A running team that declared no length might end at any moment, whatever it inherited, so no job jumps on the strength of it. The same goes for one that has overrun.
- A nested request passes the queue, with or without a length, when the oldest needs its ancestors' threads. If the oldest needs the threads of some of several teams that are all waiting for nested requests, just enough of those requests go first. Those that would end last are left waiting, and one with no length, declared or inherited, counts as the last. That choice is only made again when a request arrives or leaves, or a team ends.
- A request inside a job that has jumped is only refused with `:would_delay` while the team that the job passed is still waiting.
- A team keeps all its threads until its last member ends, even if some end early.
- The oldest request takes as many idle threads as it prefers, even if others are waiting. No team grows once it has started.
- A short job may delay a younger outside request. But it can't take threads that are being gathered for another team's nested request, or that the oldest needs such a request to have, since that team could then overrun. A nested request that only waits for its turn isn't protected, by this or by rule 8, so it may miss a chance to jump.
- While a nested request is short of threads, a younger one under the same outside team that could delay it gets just its minimum. If that's over 1, it also gives way, which is to wait, as long as the older one can be met from the idle threads and those of that team's nested teams in which no request is waiting. The youngest nested request doesn't count as waiting if it's about to jump or be refused, whether it has just arrived or not.
- Small nested jobs that declare more than their team has left count as delaying nothing, so they can keep an older request short of threads until that team is due.
- Once the older one's threads are idle, it has them first if it may go ahead of the oldest. If it has to wait for its turn, the younger one stops giving way.
- Inside a job that has jumped, giving way counts as waiting for that job's own nested teams. If the older one then starts outside that job, the younger may still get `:would_delay`.
- A nested request that goes ahead because the oldest needs its team to end is judged in the same way. It gets as many idle threads as it prefers if it would hold up nobody, and otherwise just its minimum.
- If such a request declared no length, it can still wait for a nested minimum, whatever it inherited. One that declared a length counts as having jumped, so it may get `:would_delay`.
- Nested teams may form a little slower while an outside caller asks nonstop.
- Outside callers are woken in rounds only while more than four requests are waiting for each thread.
- A nested request fails with `:deadlock` as it arrives, if it and others would otherwise wait for each other's ancestors. That's so even if one of them has a deadline. Only `:would_delay` can refuse a request that has waited.
- In judging whether a nested request may pass, it counts as ending when the first of its ancestors is due, unless its own length ends it sooner. Once that time has gone by, it inherits nothing, even from an ancestor that's due later.
- A member that's canceled gets `:canceled` from every barrier, share, split, loop and request, whatever the size of its team. The exception is a request that prefers just one member, which runs even then, or if the pool is closing.
- If several members fail, the caller gets the lowest rank's failure. `:member_left` is reported only if there's no other.
- Once a member has left, has given up at a barrier or has made the wrong call, its team can't meet again. If that's a subteam or a nested team, the team that it's in still can.
- A loop's pieces are consecutive, and only the last may be shorter. A member that's free takes the lowest that nobody has taken.
- A loop that's given no piece size picks one from its count alone, since going by the team's size would break rule 10. So every team gets the 256 pieces that are enough for any. The size is the count divided by 256 and rounded down, which makes 256 to 511 pieces, except that below a count of 512 each index is a piece.
- No piece starts until the whole team has called the loop with the same form, count and piece size. Leaving the size out never matches giving one, even the one that the loop would pick. Unless a member is canceled, the loop ends for nobody while a piece is running.
- A piece can ask for nested teams as its member could, but it can't meet its own team.
- Once a piece has failed, no more are handed out. Every member gets the failure of the lowest piece that failed, and the team can still meet. That's so even if the failure is a `:canceled` or a `:member_left` from something inside the piece.
- A member that's canceled in a loop counts as giving up at a barrier, even if its piece was the last and returned a result. That happens when its piece ends, and from then on nobody takes another.
- After such a cancel, nobody waits for the pieces that are under way. Each member fails as soon as its own piece has ended, so it may have its error while another's piece is still running.
- If a piece fails and a member is canceled in the same loop, the others get `:member_left`, and not the piece's failure.
- A plain loop's memory doesn't grow with its count. The other two keep every piece's result until the end, and each member of a folding loop then combines them for itself.
- A pool that's closing fails its teams' further requests for threads with `:canceled`.
- A member that's canceled still waits for its nested team to end. If that takes over 5 s, the runtime logs it, and the member spins until then, while its other tasks keep running. In a pool that's canceled, so does each thread whose member has ended before the rest of its team.
- A caller that's stopped doesn't withdraw its request, as one that's canceled does. If the pool already has the request, the team runs in its turn, unless the pool closes first.
- A caller's limits on CPU time and memory don't count its team's work, or the members' copies of its job.
- A panic in a job ends the program.
