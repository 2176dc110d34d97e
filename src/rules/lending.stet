// Lending machines: who gets the spare ones, and admitting the guests that come for them.
part of node

// We owe this cooperative at least as much as any owner that's asking, or has a guest waiting here.
spec fn Node.owes_most(self, owner: Coop) -> Bool {
  (every request in @requests { @ledger.owed_to(request.owner) <= @ledger.owed_to(owner) })
    and every guest in @displaced { @ledger.owed_to(guest.job.owner) <= @ledger.owed_to(owner) }
}

// Guests that wait here are ranked along with the requesters.
fn Node.lend_spare_machines(edit self, now: Seconds) {
  proved require @sends_homebound_guests_by(now)
  claim @sends_homebound_guests_by(now)
  claim (@requests.is_empty() and @displaced.is_empty()) or @machines.spare_spec() == 0
  claim @took_on(old self, [])

  while @machines.spare() > 0 and @favorite_guest() is some(at) {
    invariant @sends_homebound_guests_by(now)

    @restart_guest(at, now)
  }

  @offer_spare_machines(now)
}

// The position of the displaced guest that has the first right to a spare machine, if one does.
// It's already here, so it goes before a requester that's owed the same.
fn Node.favorite_guest(self) -> Size? {
  owner = (try @displaced.max_by(guest => @ledger.owed_to(guest.job.owner))).job.owner
  owed = @ledger.owed_to(owner)
  if @requests.any(request => @ledger.owed_to(request.owner) > owed) { return none }
  @displaced.find_min_by(guest => (guest.job.owner != owner, guest.job.number))
}

fn Node.restart_guest(edit self, at: Size, now: Seconds) {
  proved require at < @displaced.size, @machines.spare_spec() > 0
  proved require not @displaced[at].job.is_homebound_guest_at(@me)
  proved require @owes_most(@displaced[at].job.owner),
    is_oldest(@displaced[at].job, @displaced, @me)
  claim @took_on(old self, [])

  job = @displaced.remove(at).job
  @machines.start_guest(@next_run(job, now))
  @events.push(:started(job))
}

// The favorite is offered them all. What it doesn't use goes to the next when its answer arrives.
fn Node.offer_spare_machines(edit self, now: Seconds) {
  proved require @machines.spare_spec() == 0 or every guest in @displaced {
    @requests.any(request => @ledger.owed_to(request.owner) > @ledger.owed_to(guest.job.owner))
  }

  // An offer goes to a requester, and we owe nobody more who wants a machine.
  claim before Post.send(_, to, message, _) {
    message is :offer(offer)
      and (old @requests).has(Request { peer: to, owner: offer.owner })
      and (old self).owes_most(offer.owner)
  }

  claim @requests.is_empty() or @machines.spare_spec() == 0
  claim @took_on(old self, [])

  if @machines.spare() == 0 { return }
  request = most_owed(@requests, @ledger) else return
  ticket = @next_ticket
  @next_ticket += 1
  offer = Offer { ticket, owner: request.owner, slots: @machines.hold_spare(ticket) }
  @events.push(:offered(request.peer, offer))
  @post.send(request.peer, :offer(offer), now)
}

// Of those that are owed the same, this picks the one that asked first.
fn most_owed(requests: [Request], ledger: Ledger) -> Request? {
  claim if result is some(chosen) {
    requests.first_where(request => ledger.owed_to(request.owner) >= ledger.owed_to(chosen.owner))
      == chosen
  }

  requests.max_by(request => ledger.owed_to(request.owner))
}

fn Node.admit_guests(edit self, from: Coop, offer: Offer, jobs: [Job], now: Seconds) {
  proved require every job in jobs { not job.is_homebound_guest_at(@me) }
  claim @keeps_priorities(old self, now)
  claim @took_on(old self, jobs)

  // An arriving guest only takes a machine that was held, so it can't get round the ranking.
  claim @machines.spare_spec() >= (old @machines).spare_spec()

  if jobs.size < offer.slots {
    @requests.retain(request => request != Request { peer: from, owner: offer.owner })
  }

  still_held = @machines.release(offer.ticket)
  for at, job in jobs {
    if at < still_held {
      @machines.start_guest(@next_run(job, now))
      @events.push(:started(job))
    } else {
      @events.push(:turned_away(job))
      @displace(job, now)
    }
  }
}
