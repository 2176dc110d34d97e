// Borrowing machines: asking hosts for them, and answering their offers with jobs. Those are our
// own, or displaced guests that we're passing on.
part of node

// We have a standing request at this host, if a job that's waiting at home may go there.
spec fn Node.has_asked(self, host: Coop) -> Bool {
  every job: Job {
    if @backlog.copies(job) > 0 and job.may_visit_spec(host) {
      @asked.has(Request { peer: host, owner: @me })
    }
  }
}

fn Node.ask_for_machines(edit self, now: Seconds) {
  claim @took_on(old self, [])
  claim every host in @partners { @has_asked(host) }

  for at, host in copy @partners {
    invariant every earlier in @partners[..at] { @has_asked(earlier) }

    if @backlog.has_job_for(host) { @ask(host, @me, now) }
  }
}

fn Node.ask(edit self, host: Coop, owner: Coop, now: Seconds) {
  if not @asked.add(Request { peer: host, owner }) { return }
  @events.push(:asked(host, owner))
  @post.send(host, :ask(owner), now)
}

// Since then, it has answered each of these offers once and no other, starting with the host that
// it owes the least.
spec fn Node.has_answered(self, earlier: Node, offers: [HostOffer]) -> Bool {
  earlier.answered.is_prefix_of(@answered)
    and is_permutation(@answered[earlier.answered.size..], offers)
    and are_least_owed_first(@answered[earlier.answered.size..], @ledger)
}

// None of these offers comes before one from a host that's owed less.
spec fn are_least_owed_first(offers: [HostOffer], ledger: Ledger) -> Bool {
  every later in 0..offers.size {
    every earlier in 0..later {
      ledger.owed_to(offers[earlier].host) <= ledger.owed_to(offers[later].host)
    }
  }
}

// The host that we owe the least has the first chance to earn credit. The sort is stable, so of
// hosts that are owed the same, the offer that was read first goes first.
fn Node.answer_offers(edit self, now: Seconds) {
  claim @keeps_priorities(old self, now)
  claim @took_on(old self, [])
  claim @has_answered(old self, old @unanswered) and @has_no_unanswered_offer()

  var offers = replace(edit @unanswered, [])
  offers.sort_by(each => @ledger.owed_to(each.host))
  for at, each in offers {
    invariant @answered == old @answered + offers[..at]
    invariant @took_on(old self, [])
    invariant if (old self).sends_homebound_guests_by(now) { @sends_homebound_guests_by(now) }

    @answer_offer(each.host, each.offer, now)
  }
}

fn Node.answer_offer(edit self, host: Coop, offer: Offer, now: Seconds) {
  claim @answered == old @answered + [HostOffer { host, offer }]
  claim every guest in @displaced { (old @displaced).has(guest) }
  claim if (old self).puts_own_work_first() { @puts_own_work_first() }
  claim @took_on(old self, [])

  // A guest goes onward only after a "no room" answer about its latest loss.
  claim before Post.send(_, _, message, _) {
    every job in cargo(message) {
      job.owner == (old self).me or (old self).may_send_onward(job)
    }
  }

  var jobs = List<Job>()
  while jobs.size < offer.slots and @take_job(offer.owner, host) is some(job) {
    invariant every each: Job {
      @copies(each) + jobs.count_of(each) == (old self).copies(each)
    }

    invariant every guest in @displaced { (old @displaced).has(guest) }
    invariant every each in jobs { each.owner == @me or (old self).may_send_onward(each) }

    @events.push(:sent(job, host))
    jobs.push(job)
  }

  if jobs.is_empty() { @events.push(:declined(host)) }
  if jobs.size < offer.slots {
    @asked.swap_remove(Request { peer: host, owner: offer.owner })
  }

  @answered = proof_only(@answered + [HostOffer { host, offer }])
  @post.send(host, :answer(offer, jobs), now)
}

// Removes the owner's oldest job that is waiting here, and may go to `host`.
fn Node.take_job(edit self, owner: Coop, host: Coop) -> Job? {
  claim if owner != @me and result is some(job) {
    is_oldest(job, (old @displaced).filter(guest => guest.may_go_onward), host)
  }

  claim if result is some(job) { job.owner == @me or (old self).may_send_onward(job) }

  if owner == @me { return @backlog.take_for(host) }
  at = try @displaced.find_min_by(guest => (not guest.suits(owner, host), guest.job.number))
  if not @displaced[at].suits(owner, host) { return none }
  @displaced.remove(at).job
}
