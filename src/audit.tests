// Checks the numbered rules in NOTES.md after every step of whole runs. The auditor keeps its own
// books, from packets and from jobs that start and stop, and compares the nodes' ledgers with them.
import ./basics { Coop, Seconds }
import ./jobs { Job, JobNumber }
import ./ledger { Ledger, Tally }
import ./machines { Run }
import ./messages { Message, Notice, Offer }
import ./node { Event }
import ./post { Packet }
import ./progress { Progress }
import ./samples { Loss, crowded, fixed_set, interrupted, lenient, resumable, swamped }
import ./scenario { Scenario }
import ./simulation { JobStats, Step }

type Place = waiting(Coop) | running(Coop, since: Seconds) | traveling(Coop) | done(Coop)

type Ask { from: Coop, host: Coop, owner: Coop }

// A job, and how many machines it had lost when its owner was asked about it.
type Inquiry { job: Job, losses: Int }

type Favor { host: Coop, owner: Coop }
type Receipts = Map<JobNumber, Seconds>

// Its books know each job as it was submitted, with no saved work and no evictions.
type Auditor {
  scenario: Scenario,
  places: Map<Job, Place> = Map(),
  kept: Map<Job, Map<Coop, Seconds>> = Map(),  // the work that still counts, by where it was done
  submitted_at: Map<Job, Seconds> = Map(),
  stats: List<JobStats>,
  sent: Set<(Coop, Coop, Int)> = Set(),
  arrived: Map<(Coop, Coop, Int), Message> = Map(),
  read_count: Map<(Coop, Coop), Int> = Map(),
  asks_sent: Set<Ask> = Set(),
  asks_heard: Set<Ask> = Set(),
  displaced: Map<Job, Coop> = Map(),  // guests that have no machine, and their hosts
  losses: Map<Job, Int> = Map(),
  gains: Map<Job, List<Seconds>> = Map(),  // the saved work that each of its evictions added
  inquiries: Map<(Coop, Coop), Deque<Inquiry>> = Map(),  // not yet answered, by host and owner
  no_room: Set<Job> = Set(),  // displaced, and refused by its owner since its last loss
  unanswered: List<(Coop, Offer)> = [],  // the offers read in this step, and their hosts
  receipts_sent: Map<Favor, Receipts> = Map(),
  receipts_arrived: Map<Favor, Receipts> = Map(),
  receipts_told: Map<Favor, Receipts> = Map(),  // in events, and so in the trace
  shares_earned: Map<Favor, Receipts> = Map(),  // of the jobs that the host knows have finished
  spared: Int = 0,                              // evictions that passed over a nearly done guest
  unspared: Int = 0,                            // evictions of one
}

fn as_submitted(job: Job) -> Job {
  progress = job.saving().map(saving => Frozen.of(Progress.new(saving)))
  Job { ..job, progress, fruitless_evictions: 0 }
}

fn jobs_in(message: Message) -> List<Job> {
  match message {
    :answer(_, jobs) => jobs
    :send_home(job) => [job]
    :ask(_) | :offer(_) | :ask_room(_) | :tell_room(_, _) | :notice(_) | :receipt(_) => []
  }
}

fn track_asks(edit asks: Set<Ask>, packet: Packet, message: Message) {
  if message is :ask(owner) {
    expect asks.add(Ask { from: packet.from, host: packet.to, owner })
  }

  if message is :answer(offer, jobs) and jobs.size < offer.slots {
    asks.swap_remove(Ask { from: packet.from, host: packet.to, owner: offer.owner })
  }
}

// Rule 12: at some time, three evictions in a row added nothing to its saved work.
fn Auditor.must_stay_home(self, job: Job) -> Bool {
  gains = @gains.get(job) else return false
  gains.split_where(gain => gain > 0).any(in_a_row => in_a_row.size >= 3)
}

fn Auditor.may_go(self, job: Job, to: Coop) -> Bool {
  not job.excludes.has(to) and (to == job.owner or not @must_stay_home(job))
}

// Rule 7: a job can only leave the one place where it is. Rule 10: its saved work goes with it.
fn Auditor.move(edit self, seen: Job, from: Place, to: Place) {
  job = as_submitted(seen)
  expect @places.get(job) == from
  expect Map.of(seen.progress?.shares else [], share => (share.host, share.seconds)) == @kept[job]
  if to is :running(coop, _) | :traveling(coop) { expect @may_go(job, coop) }  // Rules 6 and 12.
  @places[job] = to
}

fn Auditor.saved(self, job: Job) -> Seconds { @kept[job].values().sum() }

// The work that the job's current run has done, which leaves out resuming.
fn Auditor.work_of_run(self, job: Job, now: Seconds) -> Seconds {
  :running(_, since) = @places[job] else panic("only a running job stops")
  resuming = if job.saving() is some(saving) and @saved(job) > 0 { saving.resume_takes } else { 0 }
  max(now - since - resuming, 0)
}

fn Auditor.count_resuming(edit self, run: Run, work: Seconds, now: Seconds) {
  if @saved(as_submitted(run.job)) == 0 { return }
  edit stats = @stats[Int(run.job.owner)]
  stats.resumed += 1
  stats.time_resuming += now - run.started - work
}

// Rule 11.
fn Auditor.is_nearly_done(self, job: Job, host: Coop, now: Seconds) -> Bool {
  @saved(job) + @work_of_run(job, now + @scenario.members[Int(host)].lets_finish) >= job.takes
}

// A nearly done guest is only evicted if all of its host's guests are nearly done.
fn Auditor.check_sparing(edit self, evicted: Job, host: Coop, now: Seconds) {
  guests = @places.keys()
    .filter(job => job.owner != host and @places[job] is :running(at, _) and at == host)
  nearly_done = guests.filter(job => @is_nearly_done(job, host, now))
  if nearly_done.has(evicted) {
    expect nearly_done == guests
    @unspared += 1
  } else if not nearly_done.is_empty() {
    @spared += 1
  }
}

fn Auditor.see_eviction(edit self, run: Run, host: Coop, now: Seconds) {
  job = as_submitted(run.job)
  expect job.owner != host
  @check_sparing(job, host, now)

  // Rule 10.
  gained = run.work_saved(now) - @saved(job)
  work = @work_of_run(job, now)
  expect 0 <= gained <= work

  edit stats = @stats[Int(job.owner)]
  stats.work_lost += work - gained
  stats.work_kept += gained
  @count_resuming(run, work, now)

  @move(run.job, :running(host, run.started), :waiting(host))
  if gained > 0 { @kept[job].get_or_insert(host, 0) += gained }
  @gains.get_or_insert(job, []).push(gained)
  @see_loss(job, host)
}

fn Auditor.see_finish(edit self, run: Run, coop: Coop, now: Seconds) {
  job = as_submitted(run.job)
  work = @work_of_run(job, now)
  expect @saved(job) + work == job.takes  // Rule 9.
  @stats[Int(job.owner)].waits.push(now - @submitted_at[job] - job.takes)
  @count_resuming(run, work, now)
  @move(run.job, :running(coop, run.started), :done(coop))
  @kept[job].get_or_insert(coop, 0) += work
  if job.owner != coop { @earn(job, coop) }
}

// Rules 4 and 9: a host earns its share once, and only of a job that has finished.
fn Auditor.earn(edit self, job: Job, host: Coop) {
  expect @places[job] is :done(_)
  edit earned = @shares_earned.get_or_insert(Favor { host, owner: job.owner }, Map())
  expect earned.put(job.number, @kept[job][host]) is none
}

fn Auditor.see_notice(edit self, notice: Notice, host: Coop) {
  job = @places.keys()
      .first_where(job => job.owner == notice.owner and job.number == notice.receipt.job)
    else panic("a notice is about a job that was submitted")

  @earn(job, host)
}

fn Auditor.helped(self, host: Coop, owner: Coop) -> Seconds {
  var total = 0
  for job, place in @places {
    if job.owner == owner and host != owner and place is :done(_) {
      total += @kept[job].get(host) else 0
    }
  }

  total
}

fn Auditor.owed(self, by: Coop, to: Coop) -> Seconds {
  known = @receipts_arrived.get(Favor { host: to, owner: by }) else Map()
  earned = @shares_earned.get(Favor { host: by, owner: to }) else Map()
  known.values().sum() - earned.values().sum()
}

// Rule 3: nobody who wants this host's machines is owed more than the owner that gets one.
fn Auditor.expect_most_owed(self, host: Coop, owner: Coop) {
  asking = @asks_heard.filter(ask => ask.host == host).map(ask => ask.owner)
  waiting = @displaced.keys().filter(job => @displaced[job] == host).map(job => job.owner)
  for other in asking + waiting { expect @owed(host, other) <= @owed(host, owner) }
}

fn Auditor.see_loss(edit self, job: Job, host: Coop) {
  @displaced[job] = host
  @losses.increment(job)
}

// A displaced guest that's given a place never overtakes an older job of its owner's that could
// have had it. Going home isn't a scarce place, so there it's only compared with those that go with
// it.
fn Auditor.see_guest_leave(edit self, job: Job, to: Coop, step: Step) {
  host = @displaced.swap_remove(job) else return
  had_no_room = @no_room.has(job)
  @no_room.swap_remove(job)
  edit stats = @stats[Int(job.owner)]
  if to == job.owner { stats.sent_home += 1 } else if to != host { stats.sent_onward += 1 }

  // Rule 8.
  if to != host and to != job.owner { expect had_no_room }

  for other, place in @displaced {
    is_rival = if to == job.owner {
      step.output.events.any(
        event => event is :sent(sent, coop) and as_submitted(sent) == other and coop == to
      )
    } else {
      not other.excludes.has(to) and (to == host or @no_room.has(other))
    }

    if place == host and other.owner == job.owner and is_rival { expect job.number < other.number }
  }
}

// Answers are paired with questions by their order, so a wrong serial can't fool the auditor.
fn Auditor.see_room_told(edit self, host: Coop, owner: Coop, has_room: Bool) {
  inquiry = @inquiries[(host, owner)].pop_front() else panic("an answer follows a question")
  is_current = @displaced.has(inquiry.job) and inquiry.losses == @losses[inquiry.job]
  if is_current and not has_room { @no_room.add(inquiry.job) }
}

fn Auditor.see_arrival(edit self, packet: Packet) {
  :message(content) = packet.content else return
  if content is :receipt(receipt) {
    favor = Favor { host: packet.from, owner: packet.to }
    @receipts_arrived.get_or_insert(favor, Map()).put(receipt.job, receipt.seconds)
  }

  @arrived[(packet.from, packet.to, packet.number)] = content

  var next = @read_count.get((packet.from, packet.to)) else 0
  while copy @arrived.get((packet.from, packet.to, next)) is some(message) {
    track_asks(edit @asks_heard, packet, message)
    if message is :offer(offer) { @unanswered.push((packet.from, offer)) }
    for job in jobs_in(message) { @move(job, :traveling(packet.to), :waiting(packet.to)) }
    if message is :tell_room(_, has_room) { @see_room_told(packet.to, packet.from, has_room) }
    if message is :notice(notice) { @see_notice(notice, packet.to) }
    next += 1
  }

  @read_count[(packet.from, packet.to)] = next
}

fn Auditor.see_event(edit self, event: Event, step: Step) {
  (coop, now) = (step.coop, step.now)
  match event {
    :started(job) => {
      @move(job, :waiting(coop), :running(coop, now))
      if @displaced.has(as_submitted(job)) { @expect_most_owed(coop, job.owner) }
      @see_guest_leave(as_submitted(job), coop, step)
    }
    :finished(run) => @see_finish(run, coop, now)
    :evicted(run) => @see_eviction(run, coop, now)
    :booked(receipt, host) => {
      edit told = @receipts_told.get_or_insert(Favor { host, owner: coop }, Map())
      expect told.put(receipt.job, receipt.seconds) is none
    }
    :turned_away(job) => @see_loss(as_submitted(job), coop)
    :asked_room(job) => expect not @must_stay_home(as_submitted(job))
    :asked(host, owner) if owner == coop => {
      expect @places.any((job, place) => {
        job.owner == coop and place == :waiting(coop) and @may_go(job, host)
      })
    }
    :sent(job, to) => @see_guest_leave(as_submitted(job), to, step)
    else => {}
  }
}

// Rule 13: no offer that's still unanswered is from a host that's owed less.
fn Auditor.see_answer(edit self, me: Coop, host: Coop, offer: Offer) {
  @unanswered.remove(@unanswered.find((host, offer)) else panic("an answer follows an offer"))
  for (other, _) in @unanswered { expect @owed(me, host) <= @owed(me, other) }
}

fn Auditor.see_departure(edit self, packet: Packet) {
  :message(message) = packet.content else return

  // Rule 6. The job has to be one that was submitted, with the exclusions that it had then.
  for job in jobs_in(message) {
    expect @places.has(as_submitted(job)) and not job.excludes.has(packet.to)
  }

  if not @sent.add((packet.from, packet.to, packet.number)) { return }

  if message is :answer(offer, _) { @see_answer(packet.from, packet.to, offer) }
  track_asks(edit @asks_sent, packet, message)
  for job in jobs_in(message) { @move(job, :waiting(packet.from), :traveling(packet.to)) }

  if message is :ask_room(question) {
    job = @losses.keys().first_where(job => job.owner == packet.to and job.number == question.job)
      else panic("only a job that lost a machine is asked about")

    inquiry = Inquiry { job, losses: @losses[job] }
    @inquiries.get_or_insert((packet.from, packet.to), Deque()).push_back(inquiry)
  }

  // Rule 4: a job gets one receipt.
  if message is :receipt(receipt) {
    favor = Favor { host: packet.from, owner: packet.to }
    expect @receipts_sent.get_or_insert(favor, Map()).put(receipt.job, receipt.seconds) is none
  }

  // Rule 3.
  if message is :offer(offer) {
    expect @asks_heard.has(Ask { from: packet.to, host: packet.from, owner: offer.owner })
    @expect_most_owed(packet.from, offer.owner)
  }
}

fn expect_tally(tally: Tally, receipts: Receipts) {
  expect tally.jobs == receipts and tally.total == receipts.values().sum()
}

// Rules 4 and 5. Two partners' tallies differ only by the receipts that are on their way.
fn Auditor.check_ledger(self, me: Coop, ledger: Ledger) {
  for at in 0..@scenario.members.size {
    account = ledger.account(Coop(at))
    given = Favor { host: me, owner: Coop(at) }
    received = Favor { host: Coop(at), owner: me }
    expect_tally(account.given, @shares_earned.get(given) else Map())
    expect_tally(account.given, @receipts_sent.get(given) else Map())
    expect_tally(account.received, @receipts_arrived.get(received) else Map())
    expect_tally(account.received, @receipts_told.get(received) else Map())
  }
}

// Rules 6 and 7: each job is one that its owner's entry asks for, with that entry's exclusions.
fn Auditor.see_submission(edit self, job: Job, coop: Coop, now: Seconds) {
  expect job.owner == coop and @places.put(job, :waiting(coop)) is none
  expect @scenario.members[Int(coop)].batches.any(batch => {
    batch.at <= now <= batch.at + batch.over
      and batch.takes == job.takes
      and batch.excludes == job.excludes
      and batch.saving == job.saving()
  })

  expect job == as_submitted(job)
  @kept[job] = Map()
  @submitted_at[job] = now
}

fn Auditor.see(edit self, step: Step) {
  me = step.coop
  for job in step.submitted { @see_submission(job, me, step.now) }
  for packet in step.arrived {
    expect packet.to == me
    @see_arrival(packet)
  }

  for event in step.output.events { @see_event(event, step) }
  for packet in step.output.packets { @see_departure(packet) }
  expect @unanswered.is_empty()
  @check_ledger(me, step.ledger)

  // Rule 2.
  member = @scenario.members[Int(me)]
  running = @places.keys().filter(job => @places[job] is :running(at, _) and at == me)
  own = running.count(job => job.owner == me)
  expect running.size <= member.machines and running.size - own <= member.lending_limit

  // Rule 12: it leaves for home in the second of that eviction.
  expect not @displaced.any((job, _) => @must_stay_home(job))

  // Rule 1. And a job that waits at home has asked everyone who could help.
  for job, place in @places {
    if job.owner != me or place != :waiting(me) { continue }
    expect own == member.machines
    for at in 0..@scenario.members.size {
      host = Coop(at)
      expect host == me
        or not @may_go(job, host)
        or @asks_sent.has(Ask { from: me, host, owner: me })
    }
  }
}

fn audit(scenario: Scenario) -> simulation.Outcome { audit_with_books(scenario).0 }

fn audit_with_books(scenario: Scenario) -> (simulation.Outcome, Auditor) {
  var auditor = Auditor { scenario, stats: List.filled(scenario.members.size, JobStats {}) }
  outcome = simulation.run(scenario, step => auditor.see(step))
  expect outcome.stats == auditor.stats

  for a, member in scenario.members {
    // Rule 7.
    finished = auditor.places.count((job, place) => job.owner == Coop(a) and place is :done(_))
    expect finished == member.batches.sum(batch => batch.count)
    expect outcome.stats[a].waits.size == finished

    // Rules 4 and 5.
    for b in 0..scenario.members.size {
      expect outcome.ledgers[a].given_to(Coop(b)) == auditor.helped(Coop(a), Coop(b))
      expect outcome.ledgers[b].received_from(Coop(a)) == auditor.helped(Coop(a), Coop(b))
    }
  }

  (outcome, auditor)
}

test "every rule holds at every step" (seed: Int, loss: Loss) { _ = audit(crowded(seed, loss)) }

test "every rule holds when short jobs keep displacing guests" (seed: Int, loss: Loss) {
  _ = audit(interrupted(seed, loss))
}

test "every rule holds when an owner often has no room, and its guests go onward" {
  var sent_onward = 0
  for loss in [0, 20, 50] {
    for scenario in fixed_set(swamped, 120, loss) {
      sent_onward += audit(scenario).stats[0].sent_onward
    }
  }

  expect sent_onward > 50
}

test "every rule holds when jobs save their work" (seed: Int, loss: Loss) {
  _ = audit(resumable(seed, loss))
}

test "every rule holds when hosts let guests finish" (seed: Int, loss: Loss) {
  _ = audit(lenient(seed, loss))
}

test "every rule holds when nearly done guests are spared, and when they can't be" {
  loss = each(0, 20, 50)
  books = fixed_set(lenient, 60, loss).map(scenario => audit_with_books(scenario).1)
  expect books.sum(each => each.spared) > 20 and books.sum(each => each.unspared) > 20
}

test "every rule holds when jobs have to stay home, and when a save restarts their count" {
  loss = each(0, 20, 50)
  var homebound = 0, with_shares = 0, count_restarted = 0
  for scenario in fixed_set(resumable, 30, loss) {
    books = audit_with_books(scenario).1
    for job, gains in books.gains {
      if books.must_stay_home(job) {
        homebound += 1
        if gains.sum() > 0 { with_shares += 1 }
      } else if gains.count(gain => gain == 0) >= 3 {
        count_restarted += 1
      }
    }
  }

  expect homebound > 10 and with_shares > 0 and count_restarted > 0
}

test "every rule holds when nine packets in ten are lost" {
  for seed in 0..10 { _ = audit(crowded(seed, 90)) }
}

test "the samples send guests onward and home, and lose and repeat receipts" {
  outcomes = List.filled_by(250, seed => audit(crowded(seed, 20)))
  stats = outcomes.flat_map(outcome => outcome.stats)
  expect stats.sum(each => each.sent_onward) > 10 and stats.sum(each => each.sent_home) > 10
  expect outcomes.sum(outcome => outcome.receipts.lost) > 10
  expect outcomes.sum(outcome => outcome.receipts.repeated) > 10
}

test "every rule holds when hosts share jobs, and their notices are lost and repeated" {
  loss = each(0, 20, 50)
  var shared_jobs = 0
  for scenario in fixed_set(resumable, 60, loss) {
    ledgers = audit(scenario).ledgers
    credited = ledgers.flat_map(ledger => ledger.account(Coop(0)).given.jobs.keys())
    shared_jobs += credited.size - Set.of(credited).size
  }

  expect shared_jobs > 10
}
