// One cooperative's node. It knows only its own state and what arrives in packets. It uses no
// ports: its caller tells it the time, and carries its packets.
//
// This file has the node's state, and `Node.step`, which applies the rules in order. The rules
// themselves are in rules/, with a file for each subject.
part rules/own_work, rules/borrowing, rules/lending, rules/displaced, rules/finishing
part proofs/node

import ./basics { Coop, Seconds }
import ./history {
  answers_in, copies_in, notices_in, offers_in, receipts_to, standing, updated, was_refused,
}
import ./jobs { Backlog, Job, JobNumber }
import ./ledger { Ledger, Receipt, lists }
import ./machines { Eviction, Machines, Run, Ticket, net_copies }
import ./messages { HostOffer, Letter, Message, Notice, Offer, Question, Request, cargo, may_go_to }
import ./post { Packet, Post, delivers_what_it_heard, receipts_from }
import ./progress { Share }

pub data Settings {
  me: Coop,
  partners: List<Coop>,
  machines: Size,
  lending_limit: Size,
  lets_finish: Seconds,  // how near its end a guest has to be for local work to pass it over
  retry_after: Seconds,  // how long to wait for an ack
  onward_wait: Seconds,  // how long to look for another machine before a displaced guest goes home
}

// What a node did, for whoever is watching. No other node sees these.
pub type Event =
  | started(Job)
  | finished(Run)
  | told_finished(host: Coop, Job)
  | evicted(Run)
  | turned_away(Job)  // Local work took the machine that was held for it.
  | asked_room(Job)
  | told_room(host: Coop, JobNumber, has_room: Bool)
  | asked(host: Coop, owner: Coop)
  | offered(to: Coop, Offer)
  | declined(host: Coop)
  | sent(Job, to: Coop)
  | booked(Receipt, host: Coop)

pub data Output { packets: List<Packet>, events: List<Event> }

pub type Node {
  pub readonly me: Coop,
  pub readonly partners: List<Coop>,
  onward_wait: Seconds,
  pub readonly machines: Machines,
  pub readonly ledger: Ledger = Ledger.new(),
  backlog: Backlog = Backlog.new(),
  displaced: List<Displaced> = [],  // in the order that they lost their machines
  pub readonly post: Post,
  requests: List<Request> = [],      // made to us, oldest first
  asked: Set<Request> = Set(),       // made by us
  unanswered: List<HostOffer> = [],  // the offers that we've read in this step
  next_ticket: Ticket = 0,
  next_serial: Int = 0,
  run_count: Int = 0,
  events: List<Event> = [],
  pub readonly finished: ProofOnly<List<Run>> = proof_only([]),  // every run that has ended here
  pub readonly evictions: ProofOnly<List<Eviction>> = proof_only([]),
  pub readonly notices: ProofOnly<List<Notice>> = proof_only([]),  // every one that we've read
  answered: ProofOnly<List<HostOffer>> = proof_only([]),
}
  claim @post.me == @me and every packet in @post.heard { packet.to == @me }
  // No guest passes for local work, and so gets round the limit or eviction.
  claim every job: Job { @backlog.copies(job) == 0 or job.owner == @me }
  claim every run in @machines.own { run.job.owner == @me }
  // We only rely on a request that we did send, and haven't ended.
  claim every request in @asked { standing(@post.sent).has(request) }
  // Saved work never shrinks, and never exceeds the work that was done.
  claim every each in @evictions { each.run.does_no_harm(each.left_as, @me, each.at) }
  // Fruitless evictions in a row are counted, and after three a job never runs as a guest.
  claim every each in @evictions { each.run.is_counted_in(each.left_as) }
  claim every run in @machines.guests { not run.job.is_homebound_guest_at(@me) }
  // We send one receipt for each guest that finishes here and each notice that we read, and no
  // others.
  claim every notice: Notice {
    receipts_to(@post.sent, notice.owner).count_of(notice.receipt)
      == @finished.count(run => is_finishers_share(notice, run.job, @me))
        + @notices.count_of(notice)
  }
  // When a job finishes here, each other host that has a share gets one notice, and we send no
  // others.
  claim every host: Coop {
    every notice: Notice {
      @post.sent.count_of(Letter { peer: host, message: :notice(notice) })
        == @finished.count(run => host != @me and is_kept_share(notice, run.job, host))
    }
  }
  // The ledger has the receipts that we sent and those that reached us, and nothing else.
  claim every owner: Coop {
    lists(@ledger.account(owner).given, receipts_to(@post.sent, owner))
  }
  claim every host: Coop {
    lists(@ledger.account(host).received, receipts_from(@post.heard, host))
  }
  claim @answered == answers_in(@post.sent)
  // Each serial is used once, so no answer to an earlier question can match a new one.
  claim every letter in @post.sent {
    if letter.message is :ask_room(question) { question.serial < @next_serial }
  }
  // We only answer a question that was put to us.
  claim every letter in @post.sent {
    if letter.message is :tell_room(question, _) {
      @post.delivered.has(Letter { peer: letter.peer, message: :ask_room(question) })
    }
  }
  // A guest is only free to go onward once its own question has had the answer "no room".
  claim every guest in @displaced { guest.question.job == guest.job.number }
  claim every guest in @displaced {
    if guest.may_go_onward { @has_no_room_for(guest) }
  }
  // By whatever route, another's job only leaves for home, unless its owner has said "no room".
  claim every letter in @post.sent {
    every job in cargo(letter.message) {
      job.owner == @me or job.owner == letter.peer or was_refused(job, @post.delivered)
    }
  }

pub fn Node.new(settings: Settings) -> Node {
  Node {
    me: settings.me,
    partners: settings.partners,
    onward_wait: settings.onward_wait,
    machines: Machines.new(settings.machines, settings.lending_limit, settings.lets_finish),
    post: Post.new(settings.me, settings.retry_after),
  }
}

// Handles everything that reaches the node in one second. Borrowing and lending come after the
// packets, so that offers or requests that arrive together are ranked together, and by tallies that
// are up to date.
pub fn Node.step(edit self, now: Seconds, submitted: [Job], arrived: [Packet]) -> Output {
  proved require submitted.all(job => job.owner == @me), arrived.all(packet => packet.to == @me)
  proved require @lists_every_request(), @has_read_every_notice()
  proved require @has_no_homebound_guest(), @has_no_unanswered_offer()
  claim @lists_every_request()
  claim @has_read_every_notice()
  claim @puts_own_work_first()
  claim every host in @partners { @has_asked(host) }

  // A guest leaves in the second of its third fruitless eviction.
  claim @has_no_homebound_guest()

  // A machine that could be lent isn't left idle while someone asks for it, or a guest waits here.
  claim (@requests.is_empty() and @displaced.is_empty()) or @machines.spare_spec() == 0

  // Machines are only set aside for guests where the requesters are ranked.
  claim never uses Machines.hold_spare except [Node.offer_spare_machines]
  claim never uses Machines.start_guest except [Node.admit_guests, Node.restart_guest]

  // Each job that was here, was submitted or arrived is now here, finished or sent away, just once.
  claim @took_on(old self, submitted)

  // The runs that finish are those whose time is up.
  claim @has_finished_runs_of(old self, now)

  // Each offer that it reads is answered, in order by tallies that have all of this second's news.
  claim @has_no_unanswered_offer()
  claim @has_answered(old self, offers_in(@post.delivered)[offers_in(old @post.delivered).size..])

  // Every packet goes through the post, in both directions.
  claim @post.heard == old @post.heard + arrived
  claim every packet in result.packets { @post.wrote(packet) }

  @finish_runs(now)
  for at, job in submitted {
    invariant @took_on(old self, submitted[..at])

    @backlog.add(job)
  }

  @start_own_jobs(now)
  for packet in arrived {
    // Every message that a packet makes ready is read before the next packet.
    invariant @took_on(old self, submitted) and @lists_every_request() and @has_read_every_notice()
    invariant @has_set_offers_aside(old self)

    @receive(packet, now)
  }

  @answer_offers(now)
  @ask_for_machines(now)
  @lend_spare_machines(now)
  @send_unplaced_guests_home(now)
  Output { packets: @post.flush(now), events: replace(edit @events, []) }
}

// When the node next needs a step, even if nothing reaches it.
pub fn Node.next_wake(self) -> Seconds? {
  claim if result is none and @puts_own_work_first() and @machines.count > 0 { @is_at_rest() }

  // The first displaced guest is the next to go home. They're listed in the order that they lost
  // their machines, and each waits for the same `onward_wait`. A guest whose wait is cut short
  // leaves in that same step, so it's no longer here.
  [@machines.next_end(), @post.next_retry(), @displaced.first()?.goes_home_at]
    .filter_map(time => time)
    .min()
}

fn Node.receive(edit self, packet: Packet, now: Seconds) {
  proved require packet.to == @me
  claim @keeps_priorities(old self, now)
  claim @took_on(old self, [])
  claim if (old self).lists_every_request() { @lists_every_request() }
  claim if (old self).has_read_every_notice() { @has_read_every_notice() }
  claim @post.heard == old @post.heard + [packet]
  claim @has_set_offers_aside(old self)

  // A receipt is booked as it arrives, even if an earlier message is missing. The ledger ignores
  // repeats.
  if packet.content is :message(:receipt(receipt)) {
    is_new = @ledger.book_received(packet.from, receipt)
    if is_new { @events.push(:booked(receipt, packet.from)) }
  }

  ready = @post.receive(packet)
  prove every host: Coop {
    lists(@ledger.account(host).received, receipts_from(@post.heard, host))
  } by {
    spec before = receipts_from(old @post.heard, host)
    prove lists((old @ledger).account(host).received, before)
    prove receipts_from(@post.heard, host) == before + receipts_from([packet], host)
  }

  prove every at, message in ready { may_go_to(message, @me) } by {
    delivers_what_it_heard(@post)
    prove @post.delivered[old @post.delivered.size + at].message == message
  }

  for at, message in ready {
    invariant every job: Job {
      @balance(job) + ready[at..].sum(each => cargo(each).count_of(job)) == (old self).balance(job)
    }

    invariant if (old self).lists_every_request() {
      @requests == standing(@post.delivered[..old @post.delivered.size + at])
    }

    invariant if (old self).has_read_every_notice() {
      @notices == notices_in(@post.delivered[..old @post.delivered.size + at])
    }

    invariant @unanswered
      == old @unanswered + offers_in(@post.delivered[old @post.delivered.size..][..at])

    @handle(packet.from, message, now)
  }
}

fn Node.handle(edit self, from: Coop, message: Message, now: Seconds) {
  proved require may_go_to(message, @me), @post.delivered.has(Letter { peer: from, message })
  claim @keeps_priorities(old self, now)
  claim @took_on(old self, cargo(message))
  claim @requests == updated(old @requests, from, message)
  claim @notices == old @notices + if message is :notice(notice) { [notice] } else { [] }
  claim @unanswered == old @unanswered + offers_in([Letter { peer: from, message }])

  match message {
    :ask(owner) => @requests.push(Request { peer: from, owner })
    :offer(offer) => @unanswered.push(HostOffer { host: from, offer })
    :answer(offer, jobs) => @admit_guests(from, offer, jobs, now)
    :ask_room(question) => @tell_room(from, question, now)
    :tell_room(question, has_room) => @hear_room(from, question, has_room, now)
    :send_home(job) => {
      @backlog.add(job)
      @start_own_jobs(now)
    }
    :notice(notice) => @read_notice(notice, now)
    :receipt(_) => {}  // It was booked when it arrived.
  }
}

fn Node.next_run(edit self, take job: Job, now: Seconds) -> Run {
  @run_count += 1
  Run { job, started: now, order: @run_count }
}

// The rest are the terms that the claims above use. None of them runs.

// A request that was made to us keeps its place until its maker ends it.
pub spec fn Node.lists_every_request(self) -> Bool { @requests == standing(@post.delivered) }

pub spec fn Node.has_read_every_notice(self) -> Bool { @notices == notices_in(@post.delivered) }

pub spec fn Node.has_no_unanswered_offer(self) -> Bool { @unanswered.is_empty() }

// Since then, it has set aside just the offers that were delivered to it.
spec fn Node.has_set_offers_aside(self, earlier: Node) -> Bool {
  earlier.unanswered.is_prefix_of(@unanswered)
    and offers_in(@post.delivered)
      == offers_in(earlier.post.delivered) + @unanswered[earlier.unanswered.size..]
}

// A step sets both of these up when it starts our own jobs. Nothing that it reads or answers after
// that may undo either.
spec fn Node.keeps_priorities(self, earlier: Node, now: Seconds) -> Bool {
  (if earlier.puts_own_work_first() { @puts_own_work_first() })
    and if earlier.sends_homebound_guests_by(now) { @sends_homebound_guests_by(now) }
}

// It has no job left, and all of its messages have been acknowledged.
pub spec fn Node.is_at_rest(self) -> Bool {
  @post.next_retry() is none and every job: Job { @copies(job) == 0 }
}

// How many times this job is waiting or running here.
pub spec fn Node.copies(self, job: Job) -> Int {
  @backlog.copies(job) + @machines.copies(job) + @displaced.count(guest => guest.job == job)
}

// The times that a job is here, finished here or was sent away, less the times that it arrived.
// Each version of a job counts as another, and only an eviction turns one into the next.
pub spec fn Node.balance(self, job: Job) -> Int {
  @copies(job)
    + @finished.count(run => run.job == job)
    + copies_in(@post.sent, job)
    - copies_in(@post.delivered, job)
    - net_copies(@evictions, job)
}

// The node has taken on these jobs, and hasn't lost, copied or altered any, but for what an
// eviction changes.
pub spec fn Node.took_on(self, earlier: Node, jobs: [Job]) -> Bool {
  earlier.post.sent.is_prefix_of(@post.sent)
    and every job: Job { @balance(job) == earlier.balance(job) + jobs.count_of(job) }
}
