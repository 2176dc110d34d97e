// Runs a scenario: submits each job to its node and carries the nodes' packets, skipping from one
// second in which something happens to the next. It makes none of the nodes' decisions.
//
// The claims here are about the end of a run, and the state that it keeps. Two more rules hold
// between any two steps, and are stated with their proofs: `is_in_one_place` in proofs/versions,
// and `earns_nothing_until_finished` in proofs/credit.
part proofs/credit, proofs/simulation, proofs/versions

import ./basics { Coop, Seconds }
import ./history { copies_in, messages_with, notices_in, receipts_to }
import ./jobs { Job, JobNumber }
import ./ledger { Ledger, Receipt, tallies_agree }
import ./machines { Eviction, net_copies }
import ./messages { Letter, Notice, cargo }
import ./network { Network, Traffic }
import ./node { Event, Node, Output, Settings, is_finishers_share, is_kept_share }
import ./post {
  Packet, delivers_everything, delivers_once_and_in_order, delivers_what_it_heard,
  has_heard_from_every_peer, receipts_from,
}
import ./progress { Share, total, total_at }
import ./scenario { Member, Scenario, Submission }

// What became of one cooperative's jobs.
pub data JobStats {
  // For each job, the time from its submission to its finish, less the time that it takes.
  waits: List<Seconds> = [],
  sent_onward: Int = 0,
  sent_home: Int = 0,
  work_lost: Seconds = 0,
  resumed: Int = 0,        // runs that began with saved work
  work_kept: Seconds = 0,  // the saved work with which each job began its last run
  time_resuming: Seconds = 0,
}

// The lists are in the order of the scenario's cooperatives.
pub data Outcome {
  stats: List<JobStats>,
  ledgers: List<Ledger>,
  last_finish: Seconds,
  receipts: Traffic,
  other_packets: Traffic,
}

// What each host says that it gave is what the owner says that it received, job by job.
spec fn all_agree(ledgers: [Ledger]) -> Bool {
  every host, hosts in ledgers {
    every owner, owners in ledgers {
      given = hosts.account(Coop(owner)).given
      received = owners.account(Coop(host)).received
      given.jobs == received.jobs and given.total == received.total
    }
  }
}

spec fn credit_for(job: Job, ledger: Ledger) -> Seconds? {
  ledger.account(job.owner).given.jobs.get(job.number)
}

// The work that was kept at this host, plus the last run's if it finished there. Home earns
// nothing.
spec fn share_of(job: Job, host: Coop, finisher: Coop) -> Int {
  if host == job.owner { return 0 }
  job.kept_at(host) + if host == finisher { job.work_left() } else { 0 }
}

// The host's tally has its share of the job, and doesn't count the job if that's zero.
spec fn is_credited(job: Job, host: Coop, finisher: Coop, ledger: Ledger) -> Bool {
  share = share_of(job, host, finisher)
  if credit_for(job, ledger) is some(seconds) { seconds == share and share > 0 } else { share == 0 }
}

spec fn is_paid_in_full(job: Job, finisher: Coop, ledgers: [Ledger]) -> Bool {
  at_home = if finisher == job.owner { job.work_left() } else { 0 }
  ledgers.sum(ledger => credit_for(job, ledger) else 0) + at_home == job.takes
    and every host, ledger in ledgers { is_credited(job, Coop(host), finisher, ledger) }
}

// One step of one node, and its ledger afterward.
pub data Step {
  now: Seconds,
  coop: Coop,
  submitted: [Job],
  arrived: [Packet],
  output: read Output,
  ledger: read Ledger,
}

type Site {
  node: Node,
  submissions: List<Submission>,
  submitted_count: Size = 0,
  inbox: List<Packet> = [],
  wake: Seconds? = none,
  stats: JobStats = JobStats {},
}
  claim @node.lists_every_request()
  claim @node.has_read_every_notice()
  claim @node.has_no_homebound_guest()
  claim @node.has_no_unanswered_offer()

fn Site.new(scenario: Scenario, me: Coop) -> Site {
  claim result.is_set_up(scenario, me)

  member = scenario.members[Int(me)]
  retry_after = 2 * scenario.network.max_delay + 1  // just over the slowest round trip
  settings = Settings {
    me,
    partners: List.filled_by(scenario.members.size, at => Coop(at)).filter(coop => coop != me),
    machines: member.machines,
    lending_limit: member.lending_limit,
    lets_finish: member.lets_finish,
    retry_after,
    onward_wait: 3 * retry_after,  // enough to ask the owner and then a host, and for one retry
  }

  Site { node: Node.new(settings), submissions: scenario.submissions(me) }
}

fn Site.next_submission(self) -> Seconds? { @submissions.get(@submitted_count)?.at }

fn Site.take_submitted(edit self, now: Seconds) -> List<Job> {
  claim every job: Job {
    @times_submitted(job) == (old self).times_submitted(job) + result.count_of(job)
  }

  var jobs = List<Job>()
  while @next_submission() == now {
    invariant every job: Job {
      @times_submitted(job) == (old self).times_submitted(job) + jobs.count_of(job)
    }

    jobs.push(@submissions[@submitted_count].job)
    @submitted_count += 1
  }

  jobs
}

type World {
  scenario: ProofOnly<Scenario>,
  sites: List<Site>,
  network: Network,
  last_finish: Seconds = 0,
}
  claim @sites.size == @scenario.members.size
  claim every at, site in @sites { site.is_set_up(@scenario, Coop(at)) }
  claim every site in @sites {
    every job: Job { site.node.balance(job) == site.times_submitted(job) }
  }
  claim every site in @sites { site.wake is not none or site.node.is_at_rest() }
  // Each packet was written by the node that it's from, and only reaches the one that it's for.
  claim every packet: Packet {
    if @network.carries(packet) { is_genuine(@sites, packet) }
  }
  claim every site in @sites {
    every packet in site.node.post.heard + site.inbox {
      packet.to == site.node.me and is_genuine(@sites, packet)
    }
  }
  // Apart from what evictions change, a job travels just as its owner submitted it, so never to a
  // cooperative that the owner excluded.
  claim every packet: Packet {
    if @network.carries(packet) { has_true_cargo(@sites, packet) }
  }
  claim every site in @sites {
    every packet in site.node.post.heard + site.inbox { has_true_cargo(@sites, packet) }
  }

fn earlier(a: Seconds?, b: Seconds?) -> Seconds? {
  if a is some(first) and b is some(second) { min(first, second) } else { a else b }
}

fn World.next_time(self) -> Seconds? {
  claim if result is none { @is_at_rest() }

  var next = @network.next_arrival()
  for site in @sites {
    next = earlier(next, earlier(site.wake, site.next_submission()))
  }

  next
}

fn World.send(edit self, packets: [Packet], now: Seconds) {
  proved require every packet in packets {
    is_genuine(@sites, packet) and has_true_cargo(@sites, packet)
  }

  claim @scenario == old @scenario

  for packet in packets { @network.send(packet, now) }
}

fn World.deliver(edit self, now: Seconds) {
  claim @scenario == old @scenario

  while @network.deliver(now) is some(packet) { @sites[Int(packet.to)].inbox.push(packet) }
}

fn World.step<E>(edit self, coop: Coop, now: Seconds, watch: fn(Step) fails E) {
  claim @scenario == old @scenario

  edit site = @sites[Int(coop)]
  submitted = site.take_submitted(now)
  if submitted.is_empty() and site.inbox.is_empty() and site.wake != now { return }

  output = site.node.step(now, submitted, site.inbox)
  prove every packet: Packet {
    if (old @sites)[Int(coop)].node.post.wrote(packet) { site.node.post.wrote(packet) }
  }

  prove every packet in output.packets {
    every job in packet.cargo() { is_as_submitted(old @sites, job) }
  } by {
    sends_only_what_it_got(site, packet, job)
  }

  site.wake = site.node.next_wake()
  prove every packet: Packet {
    if has_true_cargo(old @sites, packet) { has_true_cargo(@sites, packet) }
  } by {
    cargo_stays_true(old @sites, @sites, packet)
  }

  watch(Step { now, coop, submitted, arrived: site.inbox, output, ledger: site.node.ledger })
  site.inbox.clear()
  @send(output.packets, now)
  for event in output.events { @count(event, coop, now) }
}

fn World.count(edit self, event: Event, coop: Coop, now: Seconds) {
  claim @scenario == old @scenario

  match event {
    :started(job) => if job.saved() > 0 { @sites[Int(job.owner)].stats.resumed += 1 }
    :finished(run) => {
      edit owner = @sites[Int(run.job.owner)]
      owner.stats.waits.push(now - owner.submissions[run.job.number - 1].at - run.job.takes)
      owner.stats.work_kept += run.job.saved()
      owner.stats.time_resuming += run.time_resuming(now)
      @last_finish = now
    }
    :evicted(run) => {
      edit stats = @sites[Int(run.job.owner)].stats
      stats.work_lost += run.work_unsaved(now)
      stats.time_resuming += run.time_resuming(now)
    }
    :sent(job, to) => if coop != job.owner {
      edit stats = @sites[Int(job.owner)].stats
      if to == job.owner { stats.sent_home += 1 } else { stats.sent_onward += 1 }
    }
    :told_finished(_, _)
      | :turned_away(_)
      | :asked_room(_)
      | :told_room(_, _, _)
      | :asked(_, _)
      | :offered(_, _)
      | :declined(_)
      | :booked(_, _) => {}
  }
}

// It has finished once, and never as any other version.
spec fn World.has_finished_once(self, job: Job) -> Bool {
  @latest_version(job) is some(last) and last.is_version_of(job) and every version: Job {
    if version.is_version_of(job) { @times_finished(version) == Int(version == last) }
  }
}

fn World.outcome(self) -> Outcome {
  proved require @is_at_rest()

  // Each job that the scenario asks for has finished, and only once.
  claim every site in @sites {
    every each in site.submissions { @has_finished_once(each.job) }
  } by {
    finishes_once(self, each.job)
  }

  claim all_agree(result.ledgers) by { ledgers_agree(self) }

  // Each host has its share of each job, and those add up, with the work at home, to the whole job.
  claim every site in @sites {
    every run in site.node.finished { is_paid_in_full(run.job, site.node.me, result.ledgers) }
  } by {
    credits_add_up(self, site, run.job)
  }

  Outcome {
    stats: @sites.map(site => site.stats),
    ledgers: @sites.map(site => site.node.ledger),
    last_finish: @last_finish,
    receipts: @network.receipts,
    other_packets: @network.others,
  }
}

// Runs until every job has finished and every message has been acknowledged.
pub fn run<E>(scenario: Scenario, watch: fn(Step) fails E) -> Outcome {
  claim if succeeds {
    result.ledgers.size == scenario.members.size and all_agree(result.ledgers)
  }

  var world = World {
    scenario: proof_only(scenario),
    sites: List.filled_by(scenario.members.size, at => Site.new(scenario, Coop(at))),
    network: Network.new(scenario.network, scenario.network_rng()),
  }

  while world.next_time() is some(now) {
    world.deliver(now)
    for at in 0..world.sites.size { world.step(Coop(at), now, watch) }
  }

  world.outcome()
}

// What would have happened to the same jobs with no pool.
pub fn run_alone(scenario: Scenario) -> Outcome {
  members = scenario.members.map(member => Member { ..member, lending_limit: 0 })
  run(Scenario { ..scenario, members }, _ => {})
}
