# Notes
## Open questions about the spec
- **What if a nested request's minimum can't be met?** The spec only says that it never waits for its ancestors' threads. Here it's refused, and never given fewer than its minimum. A routine that asks with a minimum of 1 is never refused and never waits.
- **May a nested request pass the queue with no declared length?** Here it may when the oldest waiting team needs its ancestors' threads, and so couldn't start before the nested team ends anyway. Otherwise each would wait for the other. If the oldest needs the threads of some of several teams that are all waiting for nested requests, just enough of those requests go first. The longest are left waiting, and one with no length counts as the longest.
- **What if a job that has jumped the queue asks for a nested minimum that it can't have yet?** Waiting could make it overrun and delay the team that it passed. So while that team waits, the request is refused with `:would_delay`, unless it only waits for the job's own nested teams.
- **Does a declared length include waits for nested teams?** Here it does. A team that didn't jump may find that the threads for its nested minimum are lent to a job that did. If that wait makes it overrun, the oldest starts late. The pool protects such a request once it has been made, but can't foresee it. So a team that has to end on time should nest with a minimum of 1.
- **What if a team ends sooner than it declared?** Here jobs jump as if it will take all its length. So the oldest starts by the time that was declared, but may start later than if nothing had jumped.
- **How long does a running team take if it declared no length?** Here it might end at any moment, so no job jumps the queue on the strength of it. The same goes for one that has overrun.
- **What does "start together" promise?** Here, that no member starts until every member has a thread of its own. A member whose thread was asleep begins some microseconds later, and a barrier removes that gap.

## Rules that must always hold
1. No more threads work at once than the pool's size, and no thread is lent to two teams.
2. My team has between my minimum and my preferred number of members, and their ranks are 0, 1, 2 and so on, each once. A subteam's ranks are too.
3. Nobody gets past a barrier until the whole team has reached it, and other teams have no effect on it.
4. My nested request never waits for threads that its ancestors hold.
5. A length, declared or inherited, lets a request jump only if it won't delay the oldest waiting team, going by what has been declared and asked for.
6. Nothing hangs. Every request is served or refused, and a member that fails doesn't leave the others at a barrier.
7. A caller that's stopped costs the pool no threads, and leaves nobody else hanging.
8. A request that goes ahead of the oldest never holds up another team's waiting nested request with threads that it only prefers.

## Other rules
- A team keeps all its threads until its last member ends, even if some end early.
- The oldest request takes as many idle threads as it prefers, even if others are waiting. No team grows once it has started.
- A short job may delay a younger outside request. But it can't take threads that are being gathered for another team's nested request, or that the oldest needs such a request to have, since that team could then overrun. A nested request that only waits for its turn isn't protected, and nor is one under the same outside team.
- A nested request that goes ahead because the oldest needs its team to end is judged in the same way. It gets as many idle threads as it prefers if it would hold up nobody, and otherwise just its minimum.
- Outside callers are woken in rounds only while more than four requests are waiting for each thread. A caller's deadline still applies while it waits for its round.
- A nested request fails with `:deadlock` as it arrives, if it and others would otherwise wait for each other's ancestors. That's so even if one of them has a deadline. Only `:would_delay` can refuse a request that has waited.
- In judging whether a nested request may pass, it counts as ending when the first of its ancestors is due, unless its own length ends it sooner. Once that time has gone by, it inherits nothing, even from an ancestor that's due later.
- A nested team of one lets others jump by its declared length, like any other.
- A member that's canceled gets `:canceled` from every barrier, share, split and request, whatever the size of its team. The exception is a request that prefers just one member, which runs even then, or if the pool is closing.
- If several members fail, the caller gets the lowest rank's failure. `:member_left` is reported only if there's no other.
- Once a member has left, has given up at a barrier or has made the wrong call, its team can't meet again.
- A pool that's closing fails its teams' further requests for threads with `:canceled`.
- A member that's canceled still waits for its nested team to end. If that takes over 5 s, the runtime logs it, and the member spins until then. In a pool that's canceled, so does each thread whose member has ended before the rest of its team.
- A caller that's stopped doesn't withdraw its request, as one that's canceled does. If the pool already has the request, the team runs in its turn, unless the pool closes first.
- A panic in a job ends the program.
