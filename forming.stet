// Turns the threads that the scheduler has lent into a team, by sending each of them its rank.

part of teams

// What each member is told of a new team. `family` and `ends_by` are its grant's.
type Charter { team: Team, family: ThreadSet, ends_by: Int, asker: Asker }

// Rank 0 is sent last, since it gets the job itself and the others get copies.
fn form_outside_team<J: Job>(grant: Grant, address: Address, take job: J) {
  // Each rank goes out once, and each thread gets one.
  claim before Pool<J>.post(station, letter) {
    letter is :start(sent, rank, _)
      and sent.is_for(grant, :caller(address), grant.lent.count())
      and rank == (Pool<J>.post.calls.size + 1) % grant.lent.count()
      and is_mailbox_in(grant.lent, station)
      and not Pool<J>.post(station, _) called
  }

  claim Pool<J>.post.calls.size == grant.lent.count()

  var others = copy grant.lent
  home = others.pop_lowest() else panic("a team has a thread")
  team = Team { ticket: grant.ticket, home, size: grant.lent.count() }
  charter = Charter { team, family: grant.family, ends_by: grant.ends_by, asker: :caller(address) }
  invite(charter, others, job)
  Pool<J>.post(mailbox_of(home), :start(charter, 0, job))
}

// Rank 0 is left for the leader, whose thread isn't one of those that were lent.
fn form_nested_team<J: Job>(grant: Grant, leader: Thread, job: J) -> Charter {
  claim result.is_for(grant, :member(leader), grant.lent.count() + 1)

  // Each other rank goes out once, and each thread gets one.
  claim before Pool<J>.post(station, letter) {
    letter is :start(sent, rank, _)
      and sent.is_for(grant, :member(leader), grant.lent.count() + 1)
      and rank == Pool<J>.post.calls.size + 1
      and is_mailbox_in(grant.lent, station)
      and not Pool<J>.post(station, _) called
  }

  claim Pool<J>.post.calls.size == grant.lent.count()

  team = Team { ticket: grant.ticket, home: leader, size: grant.lent.count() + 1 }
  charter = Charter { team, family: grant.family, ends_by: grant.ends_by, asker: :member(leader) }
  invite(charter, grant.lent, job)
  charter
}

// Sends the job to the members of a new team from rank 1 on.
fn invite<J: Job>(charter: Charter, threads: ThreadSet, job: J) {
  var rest = copy threads, rank = 1
  while rest.pop_lowest() is some(thread) {
    invariant rank == Pool<J>.post.calls.size + 1 and rank + rest.count() == threads.count() + 1
    invariant every left: Thread {
      if rest.has(left) {
        threads.has(left) and not Pool<J>.post(mailbox_of(left), _) called
      }
    }

    Pool<J>.post(mailbox_of(thread), :start(charter, rank, copy job))
    rank += 1
  }
}

spec fn Charter.is_for(self, grant: Grant, asker: Asker, size: Int) -> Bool {
  @team.ticket == grant.ticket
    and @team.size == size
    and @family == grant.family
    and @ends_by == grant.ends_by
    and @asker == asker
}

spec fn is_mailbox_in(threads: ThreadSet, station: Int) -> Bool {
  any thread: Thread { threads.has(thread) and station == mailbox_of(thread) }
}
