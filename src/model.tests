// Runs a plain model beside each node, and expects the same events and packets at every step. It
// covers the finer rules in NOTES.md, such as who goes first and when a guest goes home. It keeps
// everything in lists that it searches, and calls none of the nodes' code.
import ./basics { Coop, Seconds }
import ./jobs { Job }
import ./ledger { Receipt }
import ./machines { Run }
import ./messages { Message, Notice, Offer, Question, Request }
import ./node { Event }
import ./post { Content, Packet }
import ./progress { Share, with_shares }
import ./samples { Loss, crowded, fixed_set, interrupted, lenient, resumable, swamped }
import ./scenario { Member, Scenario }
import ./simulation { Step }

type Numbered { peer: Coop, number: Int, content: Content }
type Unacked { packet: Numbered, last_sent: Seconds }
type Displaced { job: Job, stays_until: Seconds, owner_is_full: Bool = false }

type Model {
  me: Coop,
  member: Member,
  partners: List<Coop>,
  retry_after: Seconds,
  now: Seconds = 0,
  waiting: List<Job> = [],
  displaced: List<Displaced> = [],
  losses: List<Job> = [],   // a guest for each time that one lost a machine here
  running: List<Run> = [],  // in the order that they started
  held: List<Int> = [],     // a ticket for each machine that's held
  run_count: Int = 0,
  offer_count: Int = 0,
  requests: List<Request> = [],
  asked: List<Request> = [],
  offers: List<(Coop, Offer)> = [],  // read in this second, and not yet answered
  debts: Map<Coop, Seconds> = Map(),
  sent_counts: Map<Coop, Int> = Map(),
  read_counts: Map<Coop, Int> = Map(),
  unacked: List<Unacked> = [],
  arrived: Map<(Coop, Int), Message> = Map(),
  events: List<Event> = [],
  packets: List<Numbered> = [],
}

fn shares_of(job: Job) -> List<Share> { job.progress?.shares else [] }

fn kept_at(job: Job, host: Coop) -> Seconds {
  shares_of(job).first_where(share => share.host == host)?.seconds else 0
}

fn may_go(job: Job, host: Coop) -> Bool {
  job.fruitless_evictions < 3 and not job.excludes.has(host)
}

// How far a run has got.
type Stopwatch { left_to_resume: Seconds, done: Seconds, saved: Seconds }

// Follows the run a second at a time.
fn watch(run: Run, until: Seconds) -> Stopwatch {
  saving = run.job.progress?.saving
    else return Stopwatch { left_to_resume: 0, done: until - run.started, saved: 0 }

  var saved = shares_of(run.job).sum(share => share.seconds)
  var done = saved, left_to_resume = if saved > 0 { saving.resume_takes } else { 0 }
  for _ in run.started..until {
    if left_to_resume > 0 { left_to_resume -= 1 } else { done += 1 }
    if done % saving.saves_every == 0 and done > saving.resume_takes { saved = done }
  }

  Stopwatch { left_to_resume, done, saved }
}

fn at_stake(run: Run, now: Seconds) -> Seconds { watch(run, now).done - watch(run, now).saved }

fn end_of(run: Run) -> Seconds {
  start = watch(run, run.started)
  run.started + start.left_to_resume + run.job.takes - start.done
}

fn Model.new(scenario: Scenario, me: Coop) -> Model {
  Model {
    me,
    member: scenario.members[Int(me)],
    partners: List.filled_by(scenario.members.size, at => Coop(at)).filter(coop => coop != me),
    retry_after: 2 * scenario.network.max_delay + 1,
  }
}

fn Model.send(edit self, to: Coop, take message: Message) {
  packet = Numbered { peer: to, number: @sent_counts.get(to) else 0, content: :message(message) }
  @sent_counts.increment(to)
  @packets.push(packet)
  @unacked.push(Unacked { packet, last_sent: @now })
}

fn Model.ask(edit self, host: Coop, owner: Coop) {
  if @asked.has(Request { peer: host, owner }) { return }
  @asked.push(Request { peer: host, owner })
  @events.push(:asked(host, owner))
  @send(host, :ask(owner))
}

fn Model.start(edit self, job: Job) {
  @run_count += 1
  @running.push(Run { job, started: @now, order: @run_count })
  @events.push(:started(job))
}

fn Model.send_home(edit self, job: Job) {
  @events.push(:sent(job, job.owner))
  @send(job.owner, :send_home(job))
}

fn Model.displace(edit self, job: Job) {
  if @partners.all(host => host == job.owner or not may_go(job, host)) {
    @displaced.push(Displaced { job, stays_until: @now })
  } else {
    @events.push(:asked_room(job))
    @send(job.owner, :ask_room(Question { job: job.number, serial: @losses.size }))
    @displaced.push(Displaced { job, stays_until: @now + 3 * @retry_after })
  }

  @losses.push(job)
}

fn Model.tell_room(edit self, host: Coop, question: Question) {
  has_room = @running.count(run => run.job.owner == @me) < @member.machines
  @events.push(:told_room(host, question.job, has_room))
  @send(host, :tell_room(question, has_room))
}

// An answer counts if the guest is waiting here, and hasn't lost another machine since the
// question.
fn Model.hear_room(edit self, question: Question, has_room: Bool) {
  job = @losses[question.serial]
  later_losses = @losses[question.serial + 1..]
  if later_losses.any(each => (each.owner, each.number) == (job.owner, job.number)) { return }
  at = @displaced.find_where(guest => guest.job == job) else return
  if has_room {
    @displaced[at].stays_until = @now
  } else {
    @displaced[at].owner_is_full = true
    for host in copy @partners {
      if host != job.owner and not job.excludes.has(host) { @ask(host, job.owner) }
    }
  }
}

fn Model.charge(edit self, owner: Coop, receipt: Receipt) {
  @debts.get_or_insert(owner, 0) -= receipt.seconds
  @send(owner, :receipt(receipt))
}

fn Model.finish_runs(edit self) {
  ended = @running.filter(run => end_of(run) == @now)
  @running.retain(run => not ended.has(run))
  for run in ended.sorted_by(run => run.job.owner != @me) {
    @events.push(:finished(run))
    job = run.job
    seconds = kept_at(job, @me) + watch(run, @now).done - watch(run, run.started).done
    if job.owner != @me { @charge(job.owner, Receipt { job: job.number, seconds }) }
    for host in @partners.filter(host => kept_at(job, host) > 0) {
      receipt = Receipt { job: job.number, seconds: kept_at(job, host) }
      @events.push(:told_finished(host, job))
      @send(host, :notice(Notice { owner: job.owner, receipt }))
    }
  }
}

fn Model.with_saved_work(self, run: Run) -> Job {
  saving = run.job.progress?.saving else return run.job
  var kept = List.filled_by(@partners.size + 1, at => kept_at(run.job, Coop(at)))
  kept[Int(@me)] += watch(run, @now).saved - watch(run, run.started).saved
  shares = List.filled_by(kept.size, at => Share { host: Coop(at), seconds: kept[at] })
  Job {
    ..run.job,
    progress: Frozen.of(with_shares(saving, shares.filter(share => share.seconds > 0))),
  }
}

fn Model.evicted(self, run: Run) -> Job {
  job = @with_saved_work(run)
  has_gained = shares_of(job) != shares_of(run.job)
  Job { ..job, fruitless_evictions: if has_gained { 0 } else { job.fruitless_evictions + 1 } }
}

// The guests that local work chooses among: those that aren't nearly done, if there are any.
fn Model.evictable(self) -> List<Run> {
  guests = @running.filter(run => run.job.owner != @me)
  far_from_done = guests.filter(run => end_of(run) - @now > @member.lets_finish)
  if far_from_done.is_empty() { guests } else { far_from_done }
}

// The oldest job goes first. It takes an idle machine, then a held one, then that of the newest
// evictable guest among those with the least to lose.
fn Model.start_own_jobs(edit self) {
  @waiting.sort_by(job => job.number)
  while @waiting.size > 0 and @running.count(run => run.job.owner == @me) < @member.machines {
    if @running.size == @member.machines {
      guests = @evictable()
      least = guests.map(run => at_stake(run, @now)).min()
      newest = @running.find_last_where(run => guests.has(run) and at_stake(run, @now) == least)
        else panic("one is a guest")
      guest = @running.remove(newest)
      @events.push(:evicted(guest))
      @displace(@evicted(guest))
    } else if @running.size + @held.size == @member.machines {
      @held.pop()
    }

    job = @waiting.remove(0)
    @start(job)
  }
}

fn Model.answer(edit self, host: Coop, offer: Offer) {
  guests = @displaced.filter(guest => guest.owner_is_full).map(guest => guest.job)
  here = @waiting + guests.sorted_by(job => job.number)
  var jobs = here.filter(job => job.owner == offer.owner and may_go(job, host))
  jobs.truncate(offer.slots)
  @waiting.retain(job => not jobs.has(job))
  @displaced.retain(guest => not jobs.has(guest.job))
  for job in jobs { @events.push(:sent(job, host)) }
  if jobs.is_empty() { @events.push(:declined(host)) }
  if jobs.size < offer.slots {
    @asked.retain(request => request != Request { peer: host, owner: offer.owner })
  }

  @send(host, :answer(offer, jobs))
}

fn Model.admit(edit self, from: Coop, offer: Offer, jobs: [Job]) {
  if jobs.size < offer.slots {
    @requests.retain(request => request != Request { peer: from, owner: offer.owner })
  }

  for job in jobs {
    if @held.find(offer.ticket) is some(at) {
      @held.remove(at)
      @start(job)
    } else {
      @events.push(:turned_away(job))
      @displace(job)
    }
  }

  @held.retain(ticket => ticket != offer.ticket)
}

fn Model.receive(edit self, packet: Packet) {
  from = packet.from
  :message(content) = packet.content else {
    @unacked.retain(sent => (sent.packet.peer, sent.packet.number) != (from, packet.number))
    return
  }

  @packets.push(Numbered { peer: from, number: packet.number, content: :ack })
  is_new = @arrived.put((from, packet.number), content) is none
  if is_new and content is :receipt(receipt) {
    @debts.get_or_insert(from, 0) += receipt.seconds
    @events.push(:booked(receipt, from))
  }

  while @arrived.get((from, @read_counts.get(from) else 0)) is some(message) {
    @read_counts.increment(from)
    match message {
      :ask(owner) => @requests.push(Request { peer: from, owner })
      :offer(offer) => @offers.push((from, offer))
      :answer(offer, jobs) => @admit(from, offer, jobs)
      :ask_room(question) => @tell_room(from, question)
      :tell_room(question, has_room) => @hear_room(question, has_room)
      :send_home(job) => @waiting.push(job)
      :notice(notice) => @charge(notice.owner, notice.receipt)
      :receipt(_) => {}
    }

    @start_own_jobs()
  }
}

fn Model.spare(self) -> Int {
  lent = @held.size + @running.count(run => run.job.owner != @me)
  min(@member.machines - @running.size - @held.size, @member.lending_limit - lent)
}

fn Model.debt(self, owner: Coop) -> Seconds { @debts.get(owner) else 0 }

// The host that's owed the least goes first, and of those the one whose offer was read first.
fn Model.answer_offers(edit self) {
  while @offers.map(((host, _)) => @debt(host)).min() is some(least) {
    at = @offers.find_where(((host, _)) => @debt(host) == least) else panic("one is owed the least")
    (host, offer) = @offers.remove(at)
    @answer(host, offer)
  }
}

// An owner with guests waiting here gets a spare machine for the oldest, unless another is owed
// more.
fn Model.restart_guests(edit self) {
  while @spare() > 0 and not @displaced.is_empty() {
    jobs = @displaced.map(guest => guest.job)
    owner = jobs.sorted_by(job => -@debt(job.owner))[0].owner
    if @requests.any(request => @debt(request.owner) > @debt(owner)) { return }
    oldest = jobs.filter(job => job.owner == owner).sorted_by(job => job.number)[0]
    @displaced.retain(guest => guest.job != oldest)
    @start(oldest)
  }
}

// The requester that's owed the most goes first, and of those the one that has waited longest.
fn Model.offer(edit self) {
  slots = @spare()
  ranked = @requests.sorted_by(request => -@debt(request.owner))
  if slots == 0 or ranked.is_empty() { return }

  offer = Offer { ticket: @offer_count, owner: ranked[0].owner, slots }
  @offer_count += 1
  @held.grow_by(slots, offer.ticket)
  @events.push(:offered(ranked[0].peer, offer))
  @send(ranked[0].peer, :offer(offer))
}

fn Model.step(edit self, submitted: [Job], arrived: [Packet]) {
  @finish_runs()
  @waiting.extend(submitted)
  @start_own_jobs()
  for packet in arrived { @receive(packet) }
  @answer_offers()
  for host in copy @partners {
    if @waiting.any(job => may_go(job, host)) { @ask(host, @me) }
  }

  @restart_guests()
  @offer()
  for guest in @displaced.sorted_by(guest => guest.job.number) {
    if guest.stays_until == @now { @send_home(guest.job) }
  }

  @displaced.retain(guest => guest.stays_until != @now)

  for edit sent in @unacked {
    if @now == sent.last_sent + @retry_after {
      @packets.push(sent.packet)
      sent.last_sent = @now
    }
  }
}

// The times at which the node has to act, even if nothing reaches it.
fn Model.deadlines(self) -> List<Seconds> {
  @running.map(run => end_of(run))
    + @displaced.map(guest => guest.stays_until)
    + @unacked.map(sent => sent.last_sent + @retry_after)
}

fn Model.follow(edit self, step: Step) {
  expect @deadlines().all(deadline => step.now <= deadline)
  (@now, @events, @packets) = (step.now, [], [])
  @step(step.submitted, step.arrived)
  expect step.output.events == @events

  // The order of packets doesn't matter, since the network changes it.
  packets = step.output.packets.map(packet => {
    Numbered { peer: packet.to, number: packet.number, content: packet.content }
  })

  expect packets.size == @packets.size and Set.of(packets) == Set.of(@packets)
}

fn compare(scenario: Scenario) {
  var models = List.filled_by(scenario.members.size, at => Model.new(scenario, Coop(at)))
  _ = simulation.run(scenario, step => models[Int(step.coop)].follow(step))
  for model in models {
    expect model.deadlines().is_empty() and model.waiting.is_empty()
  }
}

test "each node does just what the model does" (seed: Int, loss: Loss) {
  compare(crowded(seed, loss))
}

test "each node does just what the model does, on a fixed set of each kind of sample" {
  sample = each(crowded, interrupted, swamped, resumable, lenient)
  loss = each(0, 20, 50)
  for scenario in fixed_set(sample, 60, loss) { compare(scenario) }
}
