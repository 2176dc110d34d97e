// Guests that have lost their machines: asking their owners for room, and sending them home. One
// may start here again first (lending.stet), or go onward (borrowing.stet).
part of node

// A guest that has lost its machine. It waits for one here, for its owner's answer and then for
// another host's offer.
type Displaced {
  job: Job,
  question: Question,
  goes_home_at: Seconds,
  may_go_onward: Bool = false,  // Its owner has answered that it has no room.
}

fn Displaced.suits(self, owner: Coop, host: Coop) -> Bool {
  @may_go_onward and @job.owner == owner and @job.may_visit(host)
}

fn Displaced.awaits(self, owner: Coop, question: Question) -> Bool {
  @job.owner == owner and @question == question
}

// The guest's owner has answered "no room" to the question from when it last lost a machine.
spec fn Node.has_no_room_for(self, guest: Displaced) -> Bool {
  @post.delivered.has(Letter { peer: guest.job.owner, message: :tell_room(guest.question, false) })
}

spec fn Node.may_send_onward(self, job: Job) -> Bool {
  @displaced.any(guest => guest.job == job and @has_no_room_for(guest))
}

// None of these guests is an older one of the same owner's that could go to `host` instead.
spec fn is_oldest(job: Job, guests: [Displaced], host: Coop) -> Bool {
  every guest in guests {
    if guest.job.owner == job.owner and guest.job.may_visit_spec(host) {
      job.number <= guest.job.number
    }
  }
}

pub spec fn Node.has_no_homebound_guest(self) -> Bool {
  every guest in @displaced { not guest.job.is_homebound_guest_at(@me) }
}

// During a step, a guest that has become homebound is due to leave, and no machine is free for it.
spec fn Node.sends_homebound_guests_by(self, now: Seconds) -> Bool {
  every guest in @displaced {
    if guest.job.is_homebound_guest_at(@me) {
      guest.goes_home_at <= now and @machines.are_all_running()
    }
  }
}

fn Node.other_hosts(self, job: Job) -> List<Coop> {
  @partners.filter(host => host != job.owner and job.may_visit(host))
}

// Asks the guest's owner whether it has room. If the guest is homebound, or excludes every other
// host, there's nothing to ask, and it only stays until the end of this step.
fn Node.displace(edit self, job: Job, now: Seconds) {
  claim @took_on(old self, [job])

  // The guest waits on a question that has never been asked, so it needs a new answer to go onward.
  claim @displaced.last() is some(guest)
    and @displaced == old @displaced + [guest]
    and guest.job == job
    and not guest.may_go_onward
    and every letter in old @post.sent { letter.message != :ask_room(guest.question) }

  // A homebound guest's owner isn't asked.
  claim if job.is_homebound_guest_at(@me) {
    @post.sent == old @post.sent and @displaced.last()?.goes_home_at == now
  }

  question = Question { job: job.number, serial: @next_serial }
  @next_serial += 1
  has_choice = not @other_hosts(job).is_empty()
  if has_choice {
    @events.push(:asked_room(job))
    @post.send(job.owner, :ask_room(question), now)
  }

  goes_home_at = if has_choice { now + @onward_wait } else { now }
  @displaced.push(Displaced { job, question, goes_home_at })
}

fn Node.tell_room(edit self, host: Coop, question: Question, now: Seconds) {
  proved require @post.delivered.has(Letter { peer: host, message: :ask_room(question) })

  // The answer is true, and it reserves nothing and evicts nobody.
  claim @post.sent
    == old @post.sent
      + [Letter { peer: host, message: :tell_room(question, @machines.own.size < @machines.count) }]
  claim identical(self, Node { ..old self, post: @post, events: @events })

  has_room = @machines.has_room_for_own()
  @events.push(:told_room(host, question.job, has_room))
  @post.send(host, :tell_room(question, has_room), now)
}

// A guest whose owner has room only leaves at the end of this step, so it's ranked here once more.
fn Node.hear_room(edit self, owner: Coop, question: Question, has_room: Bool, now: Seconds) {
  proved require @post.delivered.has(Letter {
    peer: owner,
    message: :tell_room(question, has_room),
  })

  claim @took_on(old self, [])

  // An answer that no guest is waiting on is ignored, and none changes what a guest waits on.
  claim if every guest in old @displaced { guest.question != question } {
    identical(self, old self)
  }

  claim @displaced.size == old @displaced.size and every at, guest in old @displaced {
    @displaced[at].job == guest.job and @displaced[at].question == guest.question
  }

  // Serials rise along the list. The answer is stale if its guest has left or started again.
  at = @displaced.partition_point(guest => guest.question.serial < question.serial)
  if not (@displaced.get(at) is some(guest) and guest.awaits(owner, question)) { return }

  if has_room {
    @displaced[at].goes_home_at = now
    return
  }

  @displaced[at].may_go_onward = true
  for host in @other_hosts(@displaced[at].job) {
    invariant @took_on(old self, [])

    @ask(host, owner, now)
  }
}

fn Node.send_unplaced_guests_home(edit self, now: Seconds) {
  proved require @displaced.is_empty() or @machines.spare_spec() == 0
  claim @displaced.size <= old @displaced.size
  claim if (old self).sends_homebound_guests_by(now) { @has_no_homebound_guest() }
  claim @took_on(old self, [])

  // The oldest leaves first, since the first to be home may get its owner's only idle machine.
  var unplaced = @displaced.filter(guest => guest.goes_home_at <= now)
  unplaced.sort_by_int(guest => guest.job.number)
  @displaced.retain(guest => guest.goes_home_at > now)
  for at, guest in unplaced {
    invariant every job: Job {
      @balance(job) + unplaced[at..].count(each => each.job == job) == (old self).balance(job)
    }

    @send_home(guest.job, now)
  }
}

fn Node.send_home(edit self, job: Job, now: Seconds) {
  // A guest isn't sent home from a machine that it could have had.
  proved require @machines.spare_spec() == 0

  @events.push(:sent(job, job.owner))
  @post.send(job.owner, :send_home(job), now)
}
