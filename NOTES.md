# Notes
## Rules that must always hold
1. No more threads work at once than the pool's size, and no thread is lent to two teams.
2. My team has between my minimum and my preferred number of members, and their ranks are 0, 1, 2 and so on, each once. A subteam's ranks are too.
3. Nobody gets past a barrier until the whole team has reached it, and other teams have no effect on it.
4. My nested request never waits for threads that its ancestors hold.
5. A length, declared or inherited, lets a request jump only if it won't delay the oldest waiting team, going by what has been declared and asked for.
6. Nothing hangs. Every request is served or refused, and nobody is left at a barrier or in a loop, whatever the other members do.
7. A caller that's stopped costs the pool no threads, and leaves nobody else hanging.
8. A request that goes ahead of the oldest never holds up a waiting nested request with threads that it only prefers. That protects any other team's request, and an older one in its own team that's short of threads.
9. A loop that succeeds has run every index exactly once, and in at most 1,000 pieces if it picked its own piece size.
10. If each piece's outcome depends only on its range, a loop's result or failure is the same to the last bit, whatever the team's size and timing.
11. Giving up has the same effect in a team of any size.
12. Jumping or leaving the queue costs about the same however long the queue is.

## Other rules
### Teams
- No member starts until every member has a thread of its own. One whose thread was asleep begins some microseconds later, and a barrier removes that gap.
- The oldest request takes as many idle threads as it prefers, even if others are waiting. No team grows once it has started, and it keeps all its threads until its last member ends.
- If several members fail, the caller gets the lowest rank's failure. `:member_left` is reported only if there's no other.
- Once a member has left, has given up at a barrier or has made the wrong call, its team can't meet again. If that's a subteam or a nested team, the team that it's in still can.

### The queue
- No job jumps on the strength of a running team that has overrun, or that only inherited its length. Such a team might end at any moment.
- A short job may delay a younger outside request. A nested request that only waits for its turn isn't protected from it either, even by rule 8, so it may miss a chance to jump.
- If the oldest needs the threads of some of several teams that are all waiting for nested requests, just enough of those requests go first. Those that would end last are left waiting, and one with no length, declared or inherited, counts as the last. That choice is only made again when a request arrives or leaves, or a team ends.
- A request that goes first for that reason counts as having jumped if it declared a length, so one inside it may get `:would_delay`. If it declared none, it can still wait for a nested minimum, whatever it inherited.
- A nested request fails with `:deadlock` as it arrives, even if one of the others has a deadline. Only `:would_delay` can refuse a request that has waited.
- In judging who gives way, the youngest nested request doesn't count as waiting if it's about to jump or be refused, whether it has just arrived or not.
- Once the threads of an older request that others gave way to are idle, it has them first if it may go ahead of the oldest. If it has to wait for its turn, the younger ones stop giving way.
- A request that gives way inside a job that has jumped may still get `:would_delay`, if the older one then starts outside that job.
- Nested teams may form a little slower while an outside caller asks nonstop.
- Outside callers are woken in rounds only while more than four requests are waiting for each thread.

### Loops
- A picked piece size is the count divided by 256 and rounded down, which makes 256 to 511 pieces. Below a count of 512, each index is a piece.
- A piece's failure leaves the team able to meet, even if it's a `:canceled` or a `:member_left` from something inside the piece.
- A member that's canceled in a loop counts as giving up at a barrier, even if its piece was the last and returned a result. If a piece has failed too, the others get `:member_left`, and not that failure.
- Each member of a folding loop combines the results for itself.

### Cancels and stops
- A member that's canceled gets `:canceled` from every barrier, share, split, loop and request. The exception is a request that prefers just one member, which runs even then, or if the pool is closing.
- A caller that's stopped doesn't withdraw its request, as one that's canceled does. If the pool already has the request, the team runs in its turn, unless the pool closes first.
- A caller's limits on CPU time and memory don't count its team's work, or the members' copies of its job.
