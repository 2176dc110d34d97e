// The rules that each cooperative's node follows. A node knows only its own state and what arrives
// in packets. It uses no ports: its caller tells it the time, and carries its packets.
part proofs/node

import ./basics { Coop, Seconds }
import ./history {
  answers_in, copies_in, notices_in, offers_in, receipts_to, standing, updated, was_refused,
}
import ./jobs { Backlog, Job, JobNumber }
import ./ledger { Ledger, Receipt, lists }
import ./machines { Eviction, Machines, Run, Ticket, net_copies }
import ./messages { HostOffer, Letter, Message, Notice, Offer, Question, Request, cargo, may_go_to }
import ./post { Packet, Post, delivers_what_it_heard, receipts_from }
import ./progress { Share }

pub data Settings {
  me: Coop,
  partners: List<Coop>,
  machines: Size,
  lending_limit: Size,
  lets_finish: Seconds,  // how near its end a guest has to be for local work to pass it over
  retry_after: Seconds,  // how long to wait for an ack
  onward_wait: Seconds,  // how long to look for another machine before a displaced guest goes home
}

// What a node did, for whoever is watching. No other node sees these.
pub type Event =
  | started(Job)
  | finished(Run)
  | told_finished(host: Coop, Job)
  | evicted(Run)
  | turned_away(Job)  // Local work took the machine that was held for it.
  | asked_room(Job)
  | told_room(host: Coop, JobNumber, has_room: Bool)
  | asked(host: Coop, owner: Coop)
  | offered(to: Coop, Offer)
  | declined(host: Coop)
  | sent(Job, to: Coop)
  | booked(Receipt, host: Coop)

pub data Output { packets: List<Packet>, events: List<Event> }

// None of these offers comes before one from a host that's owed less.
spec fn are_least_owed_first(offers: [HostOffer], ledger: Ledger) -> Bool {
  every later in 0..offers.size {
    every earlier in 0..later {
      ledger.owed_to(offers[earlier].host) <= ledger.owed_to(offers[later].host)
    }
  }
}

// A guest that has lost its machine. It waits for one here, for its owner's answer and then for
// another host's offer.
type Displaced {
  job: Job,
  question: Question,
  goes_home_at: Seconds,
  may_go_onward: Bool = false,  // Its owner has answered that it has no room.
}

fn Displaced.suits(self, owner: Coop, host: Coop) -> Bool {
  @may_go_onward and @job.owner == owner and @job.may_visit(host)
}

fn Displaced.awaits(self, owner: Coop, question: Question) -> Bool {
  @job.owner == owner and @question == question
}

pub type Node {
  pub readonly me: Coop,
  pub readonly partners: List<Coop>,
  onward_wait: Seconds,
  pub readonly machines: Machines,
  pub readonly ledger: Ledger = Ledger.new(),
  backlog: Backlog = Backlog.new(),
  displaced: List<Displaced> = [],  // in the order that they lost their machines
  pub readonly post: Post,
  requests: List<Request> = [],      // made to us, oldest first
  asked: Set<Request> = Set(),       // made by us
  unanswered: List<HostOffer> = [],  // the offers that we've read in this step
  next_ticket: Ticket = 0,
  next_serial: Int = 0,
  run_count: Int = 0,
  events: List<Event> = [],
  pub readonly finished: ProofOnly<List<Run>> = proof_only([]),  // every run that has ended here
  pub readonly evictions: ProofOnly<List<Eviction>> = proof_only([]),
  pub readonly notices: ProofOnly<List<Notice>> = proof_only([]),  // every one that we've read
  answered: ProofOnly<List<HostOffer>> = proof_only([]),
}
  claim @post.me == @me and every packet in @post.heard { packet.to == @me }
  // No guest passes for local work, and so gets round the limit or eviction.
  claim every job: Job { @backlog.copies(job) == 0 or job.owner == @me }
  claim every run in @machines.own { run.job.owner == @me }
  // We only rely on a request that we did send, and haven't ended.
  claim every request in @asked { standing(@post.sent).has(request) }
  // Saved work never shrinks, and never exceeds the work that was done.
  claim every each in @evictions { each.run.does_no_harm(each.left_as, @me, each.at) }
  // Fruitless evictions in a row are counted, and after three a job never runs as a guest.
  claim every each in @evictions { each.run.is_counted_in(each.left_as) }
  claim every run in @machines.guests { not run.job.is_homebound_guest_at(@me) }
  // We send one receipt for each guest that finishes here and each notice that we read, and no
  // others.
  claim every notice: Notice {
    receipts_to(@post.sent, notice.owner).count_of(notice.receipt)
      == @finished.count(run => is_finishers_share(notice, run.job, @me))
        + @notices.count_of(notice)
  }
  // When a job finishes here, each other host that has a share gets one notice, and we send no
  // others.
  claim every host: Coop {
    every notice: Notice {
      @post.sent.count_of(Letter { peer: host, message: :notice(notice) })
        == @finished.count(run => host != @me and is_kept_share(notice, run.job, host))
    }
  }
  // The ledger has the receipts that we sent and those that reached us, and nothing else.
  claim every owner: Coop {
    lists(@ledger.account(owner).given, receipts_to(@post.sent, owner))
  }
  claim every host: Coop {
    lists(@ledger.account(host).received, receipts_from(@post.heard, host))
  }
  claim @answered == answers_in(@post.sent)
  // Each serial is used once, so no answer to an earlier question can match a new one.
  claim every letter in @post.sent {
    if letter.message is :ask_room(question) { question.serial < @next_serial }
  }
  // We only answer a question that was put to us.
  claim every letter in @post.sent {
    if letter.message is :tell_room(question, _) {
      @post.delivered.has(Letter { peer: letter.peer, message: :ask_room(question) })
    }
  }
  // A guest is only free to go onward once its own question has had the answer "no room".
  claim every guest in @displaced { guest.question.job == guest.job.number }
  claim every guest in @displaced {
    if guest.may_go_onward { @has_no_room_for(guest) }
  }
  // By whatever route, another's job only leaves for home, unless its owner has said "no room".
  claim every letter in @post.sent {
    every job in cargo(letter.message) {
      job.owner == @me or job.owner == letter.peer or was_refused(job, @post.delivered)
    }
  }

// The guest's owner has answered "no room" to the question from when it last lost a machine.
spec fn Node.has_no_room_for(self, guest: Displaced) -> Bool {
  @post.delivered.has(Letter { peer: guest.job.owner, message: :tell_room(guest.question, false) })
}

// The notice gives the work that was kept from the job's runs at this host.
pub spec fn is_kept_share(notice: Notice, job: Job, host: Coop) -> Bool {
  notice.is_about(job) and job.kept_at(host) > 0 and notice.receipt.seconds == job.kept_at(host)
}

// It gives that and the last run's work, to a host that isn't the owner.
pub spec fn is_finishers_share(notice: Notice, job: Job, host: Coop) -> Bool {
  notice.is_about(job)
    and host != job.owner
    and notice.receipt.seconds == job.kept_at(host) + job.work_left()
}

pub fn Node.new(settings: Settings) -> Node {
  Node {
    me: settings.me,
    partners: settings.partners,
    onward_wait: settings.onward_wait,
    machines: Machines.new(settings.machines, settings.lending_limit, settings.lets_finish),
    post: Post.new(settings.me, settings.retry_after),
  }
}

// If one of our jobs is waiting at home, every machine is running another of ours.
spec fn Node.puts_own_work_first(self) -> Bool {
  @backlog.is_empty() or @machines.own.size == @machines.count
}

// A request that was made to us keeps its place until its maker ends it.
pub spec fn Node.lists_every_request(self) -> Bool { @requests == standing(@post.delivered) }

pub spec fn Node.has_read_every_notice(self) -> Bool { @notices == notices_in(@post.delivered) }

pub spec fn Node.has_no_unanswered_offer(self) -> Bool { @unanswered.is_empty() }

pub spec fn Node.has_no_homebound_guest(self) -> Bool {
  every guest in @displaced { not guest.job.is_homebound_guest_at(@me) }
}

// During a step, a guest that has become homebound is due to leave, and no machine is free for it.
spec fn Node.sends_homebound_guests_by(self, now: Seconds) -> Bool {
  every guest in @displaced {
    if guest.job.is_homebound_guest_at(@me) {
      guest.goes_home_at <= now and @machines.are_all_running()
    }
  }
}

// A step sets both of these up when it starts our own jobs. Nothing that it reads or answers after
// that may undo either.
spec fn Node.keeps_priorities(self, earlier: Node, now: Seconds) -> Bool {
  (if earlier.puts_own_work_first() { @puts_own_work_first() })
    and if earlier.sends_homebound_guests_by(now) { @sends_homebound_guests_by(now) }
}

// We have a standing request at this host, if a job that's waiting at home may go there.
spec fn Node.has_asked(self, host: Coop) -> Bool {
  every job: Job {
    if @backlog.copies(job) > 0 and job.may_visit_spec(host) {
      @asked.has(Request { peer: host, owner: @me })
    }
  }
}

// How many times this job is waiting or running here.
pub spec fn Node.copies(self, job: Job) -> Int {
  @backlog.copies(job) + @machines.copies(job) + @displaced.count(guest => guest.job == job)
}

// The times that a job is here, finished here or was sent away, less the times that it arrived.
// Each version of a job counts as another, and only an eviction turns one into the next.
pub spec fn Node.balance(self, job: Job) -> Int {
  @copies(job)
    + @finished.count(run => run.job == job)
    + copies_in(@post.sent, job)
    - copies_in(@post.delivered, job)
    - net_copies(@evictions, job)
}

// The node has taken on these jobs, and hasn't lost, copied or altered any, but for what an
// eviction changes.
pub spec fn Node.took_on(self, earlier: Node, jobs: [Job]) -> Bool {
  earlier.post.sent.is_prefix_of(@post.sent)
    and every job: Job { @balance(job) == earlier.balance(job) + jobs.count_of(job) }
}

spec fn Node.has_finished_runs_of(self, earlier: Node, now: Seconds) -> Bool {
  earlier.finished.is_prefix_of(@finished)
    and earlier.machines.are_ended(@finished[earlier.finished.size..], now)
}

// Since then, it has answered each of these offers once and no other, starting with the host that
// it owes the least.
spec fn Node.has_answered(self, earlier: Node, offers: [HostOffer]) -> Bool {
  earlier.answered.is_prefix_of(@answered)
    and is_permutation(@answered[earlier.answered.size..], offers)
    and are_least_owed_first(@answered[earlier.answered.size..], @ledger)
}

// Since then, it has set aside just the offers that were delivered to it.
spec fn Node.has_set_offers_aside(self, earlier: Node) -> Bool {
  earlier.unanswered.is_prefix_of(@unanswered)
    and offers_in(@post.delivered)
      == offers_in(earlier.post.delivered) + @unanswered[earlier.unanswered.size..]
}

// Handles everything that reaches the node in one second. Borrowing and lending come after the
// packets, so that offers or requests that arrive together are ranked together, and by tallies that
// are up to date.
pub fn Node.step(edit self, now: Seconds, submitted: [Job], arrived: [Packet]) -> Output {
  proved require submitted.all(job => job.owner == @me), arrived.all(packet => packet.to == @me)
  proved require @lists_every_request(), @has_read_every_notice()
  proved require @has_no_homebound_guest(), @has_no_unanswered_offer()
  claim @lists_every_request()
  claim @has_read_every_notice()
  claim @puts_own_work_first()
  claim every host in @partners { @has_asked(host) }

  // A guest leaves in the second of its third fruitless eviction.
  claim @has_no_homebound_guest()

  // A machine that could be lent isn't left idle while someone asks for it, or a guest waits here.
  claim (@requests.is_empty() and @displaced.is_empty()) or @machines.spare_spec() == 0

  // Machines are only set aside for guests where the requesters are ranked.
  claim never uses Machines.hold_spare except [Node.offer_spare_machines]
  claim never uses Machines.start_guest except [Node.admit_guests, Node.restart_guest]

  // Each job that was here, was submitted or arrived is now here, finished or sent away, just once.
  claim @took_on(old self, submitted)

  // The runs that finish are those whose time is up.
  claim @has_finished_runs_of(old self, now)

  // Each offer that it reads is answered, in order by tallies that have all of this second's news.
  claim @has_no_unanswered_offer()
  claim @has_answered(old self, offers_in(@post.delivered)[offers_in(old @post.delivered).size..])

  // Every packet goes through the post, in both directions.
  claim @post.heard == old @post.heard + arrived
  claim every packet in result.packets { @post.wrote(packet) }

  @finish_runs(now)
  for at, job in submitted {
    invariant @took_on(old self, submitted[..at])

    @backlog.add(job)
  }

  @start_own_jobs(now)
  for packet in arrived {
    // Every message that a packet makes ready is read before the next packet.
    invariant @took_on(old self, submitted) and @lists_every_request() and @has_read_every_notice()
    invariant @has_set_offers_aside(old self)

    @receive(packet, now)
  }

  @answer_offers(now)
  @ask_for_machines(now)
  @lend_spare_machines(now)
  @send_unplaced_guests_home(now)
  Output { packets: @post.flush(now), events: replace(edit @events, []) }
}

// It has no job left, and all of its messages have been acknowledged.
pub spec fn Node.is_at_rest(self) -> Bool {
  @post.next_retry() is none and every job: Job { @copies(job) == 0 }
}

// When the node next needs a step, even if nothing reaches it.
pub fn Node.next_wake(self) -> Seconds? {
  claim if result is none and @puts_own_work_first() and @machines.count > 0 { @is_at_rest() }

  // The first displaced guest is the next to go home. They're listed in the order that they lost
  // their machines, and each waits for the same `onward_wait`. A guest whose wait is cut short
  // leaves in that same step, so it's no longer here.
  [@machines.next_end(), @post.next_retry(), @displaced.first()?.goes_home_at]
    .filter_map(time => time)
    .min()
}

fn Node.finish_runs(edit self, now: Seconds) {
  claim @took_on(old self, [])
  claim @has_finished_runs_of(old self, now)

  ended = @machines.finish(now)
  for run in ended {
    invariant every job: Job { copies_in(@post.sent, job) == copies_in(old @post.sent, job) }

    @finish_run(run, now)
  }
}

fn Node.finish_run(edit self, run: Run, now: Seconds) {
  claim @finished == old @finished + [run]
  claim every job: Job { copies_in(@post.sent, job) == copies_in(old @post.sent, job) }

  @finished = proof_only(@finished + [run])
  @events.push(:finished(run))
  job = run.job
  if job.owner != @me {
    receipt = Receipt { job: job.number, seconds: job.finishers_share(@me) }
    take_credit(edit @ledger, edit @post, job.owner, receipt, now)
  }

  proof notices_change_nothing_else(@post.sent, notices_for(job, job.shares(), @me))
  proof lists_each_share_once(job)
  tell_other_hosts(edit @post, edit @events, job, now)
}

fn Node.read_notice(edit self, notice: Notice, now: Seconds) {
  claim @took_on(old self, [])
  claim @notices == old @notices + [notice]

  @notices = proof_only(@notices + [notice])
  take_credit(edit @ledger, edit @post, notice.owner, notice.receipt, now)
}

fn take_credit(edit ledger: Ledger, edit post: Post, owner: Coop, receipt: Receipt, now: Seconds) {
  claim every coop: Coop {
    receipts_to(post.sent, coop)
      == receipts_to(old post.sent, coop) + if coop == owner { [receipt] } else { [] }
  }

  ledger.book_given(owner, receipt)
  post.send(owner, :receipt(receipt), now)
}

fn tell_other_hosts(edit post: Post, edit events: List<Event>, job: Job, now: Seconds) {
  claim post.sent == old post.sent + notices_for(job, job.shares(), post.me)

  for at, share in job.shares() {
    invariant post.sent == old post.sent + notices_for(job, job.shares()[..at], post.me)

    if share.host == post.me { continue }
    receipt = Receipt { job: job.number, seconds: share.seconds }
    events.push(:told_finished(share.host, job))
    post.send(share.host, :notice(Notice { owner: job.owner, receipt }), now)
  }
}

fn Node.next_run(edit self, take job: Job, now: Seconds) -> Run {
  @run_count += 1
  Run { job, started: now, order: @run_count }
}

fn Node.start_own_jobs(edit self, now: Seconds) {
  claim if (old self).sends_homebound_guests_by(now) { @sends_homebound_guests_by(now) }
  claim @puts_own_work_first()
  claim @took_on(old self, [])

  while @machines.has_room_for_own() and not @backlog.is_empty() {
    invariant @took_on(old self, [])

    job = @backlog.take_for(@me) else panic("a job never excludes its owner")
    if @machines.start_own(@next_run(job, now)) is some(guest) { @evict(guest, now) }
    @events.push(:started(job))
  }
}

fn Node.evict(edit self, run: Run, now: Seconds) {
  claim @took_on(old self, [run.job])

  job = run.evicted_job(@me, now)
  @evictions = proof_only(@evictions + [Eviction { run, at: now, left_as: job }])
  @events.push(:evicted(run))
  @displace(job, now)
}

fn Node.other_hosts(self, job: Job) -> List<Coop> {
  @partners.filter(host => host != job.owner and job.may_visit(host))
}

// Asks the guest's owner whether it has room. If the guest is homebound, or excludes every other
// host, there's nothing to ask, and it only stays until the end of this step.
fn Node.displace(edit self, job: Job, now: Seconds) {
  claim @took_on(old self, [job])

  // The guest waits on a question that has never been asked, so it needs a new answer to go onward.
  claim @displaced.last() is some(guest)
    and @displaced == old @displaced + [guest]
    and guest.job == job
    and not guest.may_go_onward
    and every letter in old @post.sent { letter.message != :ask_room(guest.question) }

  // A homebound guest's owner isn't asked.
  claim if job.is_homebound_guest_at(@me) {
    @post.sent == old @post.sent and @displaced.last()?.goes_home_at == now
  }

  question = Question { job: job.number, serial: @next_serial }
  @next_serial += 1
  has_choice = not @other_hosts(job).is_empty()
  if has_choice {
    @events.push(:asked_room(job))
    @post.send(job.owner, :ask_room(question), now)
  }

  goes_home_at = if has_choice { now + @onward_wait } else { now }
  @displaced.push(Displaced { job, question, goes_home_at })
}

fn Node.tell_room(edit self, host: Coop, question: Question, now: Seconds) {
  proved require @post.delivered.has(Letter { peer: host, message: :ask_room(question) })

  // The answer is true, and it reserves nothing and evicts nobody.
  claim @post.sent
    == old @post.sent
      + [Letter { peer: host, message: :tell_room(question, @machines.own.size < @machines.count) }]
  claim identical(self, Node { ..old self, post: @post, events: @events })

  has_room = @machines.has_room_for_own()
  @events.push(:told_room(host, question.job, has_room))
  @post.send(host, :tell_room(question, has_room), now)
}

// A guest whose owner has room only leaves at the end of this step, so it's ranked here once more.
fn Node.hear_room(edit self, owner: Coop, question: Question, has_room: Bool, now: Seconds) {
  proved require @post.delivered.has(Letter {
    peer: owner,
    message: :tell_room(question, has_room),
  })

  claim @took_on(old self, [])

  // An answer that no guest is waiting on is ignored, and none changes what a guest waits on.
  claim if every guest in old @displaced { guest.question != question } {
    identical(self, old self)
  }

  claim @displaced.size == old @displaced.size and every at, guest in old @displaced {
    @displaced[at].job == guest.job and @displaced[at].question == guest.question
  }

  // Serials rise along the list. The answer is stale if its guest has left or started again.
  at = @displaced.partition_point(guest => guest.question.serial < question.serial)
  if not (@displaced.get(at) is some(guest) and guest.awaits(owner, question)) { return }

  if has_room {
    @displaced[at].goes_home_at = now
    return
  }

  @displaced[at].may_go_onward = true
  for host in @other_hosts(@displaced[at].job) {
    invariant @took_on(old self, [])

    @ask(host, owner, now)
  }
}

fn Node.send_unplaced_guests_home(edit self, now: Seconds) {
  proved require @displaced.is_empty() or @machines.spare_spec() == 0
  claim @displaced.size <= old @displaced.size
  claim if (old self).sends_homebound_guests_by(now) { @has_no_homebound_guest() }
  claim @took_on(old self, [])

  // The oldest leaves first, since the first to be home may get its owner's only idle machine.
  var unplaced = @displaced.filter(guest => guest.goes_home_at <= now)
  unplaced.sort_by_int(guest => guest.job.number)
  @displaced.retain(guest => guest.goes_home_at > now)
  for at, guest in unplaced {
    invariant every job: Job {
      @balance(job) + unplaced[at..].count(each => each.job == job) == (old self).balance(job)
    }

    @send_home(guest.job, now)
  }
}

fn Node.send_home(edit self, job: Job, now: Seconds) {
  // A guest isn't sent home from a machine that it could have had.
  proved require @machines.spare_spec() == 0

  @events.push(:sent(job, job.owner))
  @post.send(job.owner, :send_home(job), now)
}

fn Node.receive(edit self, packet: Packet, now: Seconds) {
  proved require packet.to == @me
  claim @keeps_priorities(old self, now)
  claim @took_on(old self, [])
  claim if (old self).lists_every_request() { @lists_every_request() }
  claim if (old self).has_read_every_notice() { @has_read_every_notice() }
  claim @post.heard == old @post.heard + [packet]
  claim @has_set_offers_aside(old self)

  // A receipt is booked as it arrives, even if an earlier message is missing. The ledger ignores
  // repeats.
  if packet.content is :message(:receipt(receipt)) {
    is_new = @ledger.book_received(packet.from, receipt)
    if is_new { @events.push(:booked(receipt, packet.from)) }
  }

  ready = @post.receive(packet)
  prove every host: Coop {
    lists(@ledger.account(host).received, receipts_from(@post.heard, host))
  } by {
    spec before = receipts_from(old @post.heard, host)
    prove lists((old @ledger).account(host).received, before)
    prove receipts_from(@post.heard, host) == before + receipts_from([packet], host)
  }

  prove every at, message in ready { may_go_to(message, @me) } by {
    delivers_what_it_heard(@post)
    prove @post.delivered[old @post.delivered.size + at].message == message
  }

  for at, message in ready {
    invariant every job: Job {
      @balance(job) + ready[at..].sum(each => cargo(each).count_of(job)) == (old self).balance(job)
    }

    invariant if (old self).lists_every_request() {
      @requests == standing(@post.delivered[..old @post.delivered.size + at])
    }

    invariant if (old self).has_read_every_notice() {
      @notices == notices_in(@post.delivered[..old @post.delivered.size + at])
    }

    invariant @unanswered
      == old @unanswered + offers_in(@post.delivered[old @post.delivered.size..][..at])

    @handle(packet.from, message, now)
  }
}

fn Node.handle(edit self, from: Coop, message: Message, now: Seconds) {
  proved require may_go_to(message, @me), @post.delivered.has(Letter { peer: from, message })
  claim @keeps_priorities(old self, now)
  claim @took_on(old self, cargo(message))
  claim @requests == updated(old @requests, from, message)
  claim @notices == old @notices + if message is :notice(notice) { [notice] } else { [] }
  claim @unanswered == old @unanswered + offers_in([Letter { peer: from, message }])

  match message {
    :ask(owner) => @requests.push(Request { peer: from, owner })
    :offer(offer) => @unanswered.push(HostOffer { host: from, offer })
    :answer(offer, jobs) => @admit_guests(from, offer, jobs, now)
    :ask_room(question) => @tell_room(from, question, now)
    :tell_room(question, has_room) => @hear_room(from, question, has_room, now)
    :send_home(job) => {
      @backlog.add(job)
      @start_own_jobs(now)
    }
    :notice(notice) => @read_notice(notice, now)
    :receipt(_) => {}  // It was booked when it arrived.
  }
}

fn Node.ask_for_machines(edit self, now: Seconds) {
  claim @took_on(old self, [])
  claim every host in @partners { @has_asked(host) }

  for at, host in copy @partners {
    invariant every earlier in @partners[..at] { @has_asked(earlier) }

    if @backlog.has_job_for(host) { @ask(host, @me, now) }
  }
}

fn Node.ask(edit self, host: Coop, owner: Coop, now: Seconds) {
  if not @asked.add(Request { peer: host, owner }) { return }
  @events.push(:asked(host, owner))
  @post.send(host, :ask(owner), now)
}

// Of those that are owed the same, this picks the one that asked first.
fn most_owed(requests: [Request], ledger: Ledger) -> Request? {
  claim if result is some(chosen) {
    requests.first_where(request => ledger.owed_to(request.owner) >= ledger.owed_to(chosen.owner))
      == chosen
  }

  requests.max_by(request => ledger.owed_to(request.owner))
}

// We owe this cooperative at least as much as any owner that's asking, or has a guest waiting here.
spec fn Node.owes_most(self, owner: Coop) -> Bool {
  (every request in @requests { @ledger.owed_to(request.owner) <= @ledger.owed_to(owner) })
    and every guest in @displaced { @ledger.owed_to(guest.job.owner) <= @ledger.owed_to(owner) }
}

// The position of the displaced guest that has the first right to a spare machine, if one does.
// It's already here, so it goes before a requester that's owed the same.
fn Node.favorite_guest(self) -> Size? {
  owner = (try @displaced.max_by(guest => @ledger.owed_to(guest.job.owner))).job.owner
  owed = @ledger.owed_to(owner)
  if @requests.any(request => @ledger.owed_to(request.owner) > owed) { return none }
  @displaced.find_min_by(guest => (guest.job.owner != owner, guest.job.number))
}

// Guests that wait here are ranked along with the requesters.
fn Node.lend_spare_machines(edit self, now: Seconds) {
  proved require @sends_homebound_guests_by(now)
  claim @sends_homebound_guests_by(now)
  claim (@requests.is_empty() and @displaced.is_empty()) or @machines.spare_spec() == 0
  claim @took_on(old self, [])

  while @machines.spare() > 0 and @favorite_guest() is some(at) {
    invariant @sends_homebound_guests_by(now)

    @restart_guest(at, now)
  }

  @offer_spare_machines(now)
}

fn Node.restart_guest(edit self, at: Size, now: Seconds) {
  proved require at < @displaced.size, @machines.spare_spec() > 0
  proved require not @displaced[at].job.is_homebound_guest_at(@me)
  proved require @owes_most(@displaced[at].job.owner),
    is_oldest(@displaced[at].job, @displaced, @me)
  claim @took_on(old self, [])

  job = @displaced.remove(at).job
  @machines.start_guest(@next_run(job, now))
  @events.push(:started(job))
}

// The favorite is offered them all. What it doesn't use goes to the next when its answer arrives.
fn Node.offer_spare_machines(edit self, now: Seconds) {
  proved require @machines.spare_spec() == 0 or every guest in @displaced {
    @requests.any(request => @ledger.owed_to(request.owner) > @ledger.owed_to(guest.job.owner))
  }

  // An offer goes to a requester, and we owe nobody more who wants a machine.
  claim before Post.send(_, to, message, _) {
    message is :offer(offer)
      and (old @requests).has(Request { peer: to, owner: offer.owner })
      and (old self).owes_most(offer.owner)
  }

  claim @requests.is_empty() or @machines.spare_spec() == 0
  claim @took_on(old self, [])

  if @machines.spare() == 0 { return }
  request = most_owed(@requests, @ledger) else return
  ticket = @next_ticket
  @next_ticket += 1
  offer = Offer { ticket, owner: request.owner, slots: @machines.hold_spare(ticket) }
  @events.push(:offered(request.peer, offer))
  @post.send(request.peer, :offer(offer), now)
}

// The host that we owe the least has the first chance to earn credit. The sort is stable, so of
// hosts that are owed the same, the offer that was read first goes first.
fn Node.answer_offers(edit self, now: Seconds) {
  claim @keeps_priorities(old self, now)
  claim @took_on(old self, [])
  claim @has_answered(old self, old @unanswered) and @has_no_unanswered_offer()

  var offers = replace(edit @unanswered, [])
  offers.sort_by(each => @ledger.owed_to(each.host))
  for at, each in offers {
    invariant @answered == old @answered + offers[..at]
    invariant @took_on(old self, [])
    invariant if (old self).sends_homebound_guests_by(now) { @sends_homebound_guests_by(now) }

    @answer_offer(each.host, each.offer, now)
  }
}

fn Node.answer_offer(edit self, host: Coop, offer: Offer, now: Seconds) {
  claim @answered == old @answered + [HostOffer { host, offer }]
  claim every guest in @displaced { (old @displaced).has(guest) }
  claim if (old self).puts_own_work_first() { @puts_own_work_first() }
  claim @took_on(old self, [])

  // A guest goes onward only after a "no room" answer about its latest loss.
  claim before Post.send(_, _, message, _) {
    every job in cargo(message) {
      job.owner == (old self).me or (old self).may_send_onward(job)
    }
  }

  var jobs = List<Job>()
  while jobs.size < offer.slots and @take_job(offer.owner, host) is some(job) {
    invariant every each: Job {
      @copies(each) + jobs.count_of(each) == (old self).copies(each)
    }

    invariant every guest in @displaced { (old @displaced).has(guest) }
    invariant every each in jobs { each.owner == @me or (old self).may_send_onward(each) }

    @events.push(:sent(job, host))
    jobs.push(job)
  }

  if jobs.is_empty() { @events.push(:declined(host)) }
  if jobs.size < offer.slots {
    @asked.swap_remove(Request { peer: host, owner: offer.owner })
  }

  @answered = proof_only(@answered + [HostOffer { host, offer }])
  @post.send(host, :answer(offer, jobs), now)
}

spec fn Node.may_send_onward(self, job: Job) -> Bool {
  @displaced.any(guest => guest.job == job and @has_no_room_for(guest))
}

// None of these guests is an older one of the same owner's that could go to `host` instead.
spec fn is_oldest(job: Job, guests: [Displaced], host: Coop) -> Bool {
  every guest in guests {
    if guest.job.owner == job.owner and guest.job.may_visit_spec(host) {
      job.number <= guest.job.number
    }
  }
}

// Removes the owner's oldest job that is waiting here, and may go to `host`.
fn Node.take_job(edit self, owner: Coop, host: Coop) -> Job? {
  claim if owner != @me and result is some(job) {
    is_oldest(job, (old @displaced).filter(guest => guest.may_go_onward), host)
  }

  claim if result is some(job) { job.owner == @me or (old self).may_send_onward(job) }

  if owner == @me { return @backlog.take_for(host) }
  at = try @displaced.find_min_by(guest => (not guest.suits(owner, host), guest.job.number))
  if not @displaced[at].suits(owner, host) { return none }
  @displaced.remove(at).job
}

fn Node.admit_guests(edit self, from: Coop, offer: Offer, jobs: [Job], now: Seconds) {
  proved require every job in jobs { not job.is_homebound_guest_at(@me) }
  claim @keeps_priorities(old self, now)
  claim @took_on(old self, jobs)

  // An arriving guest only takes a machine that was held, so it can't get round the ranking.
  claim @machines.spare_spec() >= (old @machines).spare_spec()

  if jobs.size < offer.slots {
    @requests.retain(request => request != Request { peer: from, owner: offer.owner })
  }

  still_held = @machines.release(offer.ticket)
  for at, job in jobs {
    if at < still_held {
      @machines.start_guest(@next_run(job, now))
      @events.push(:started(job))
    } else {
      @events.push(:turned_away(job))
      @displace(job, now)
    }
  }
}
