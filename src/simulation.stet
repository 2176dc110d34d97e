// Runs a scenario: submits each job to its node and carries the nodes' packets, skipping from one
// second in which something happens to the next. It makes none of the nodes' decisions.
import ./jobs { Coop, Job, Seconds }
import ./ledger { Ledger }
import ./network { Network, Traffic }
import ./node { Event, Node, Output, Settings }
import ./post { Packet }
import ./scenario { Member, Scenario, Submission }

// What became of one cooperative's jobs.
pub data JobStats {
  // For each job, the time from its submission to the start of the run that finished it.
  waits: List<Seconds> = [],
  sent_onward: Int = 0,
  sent_home: Int = 0,
  work_lost: Seconds = 0,
}

// The lists are in the order of the scenario's cooperatives.
pub data Outcome {
  stats: List<JobStats>,
  ledgers: List<Ledger>,
  last_finish: Seconds,
  receipts: Traffic,
  other_packets: Traffic,
}

// One step of one node, and its ledger afterward.
pub data Step {
  now: Seconds,
  coop: Coop,
  submitted: [Job],
  arrived: [Packet],
  output: read Output,
  ledger: read Ledger,
}

type Site {
  node: Node,
  submissions: List<Submission>,
  submitted_count: Size = 0,
  inbox: List<Packet> = [],
  wake: Seconds? = none,
  stats: JobStats = JobStats {},
}
  claim @node.lists_every_request()

fn Site.new(scenario: Scenario, me: Coop) -> Site {
  member = scenario.members[Int(me)]
  retry_after = 2 * scenario.network.max_delay + 1  // just over the slowest round trip
  settings = Settings {
    me,
    partners: List.filled_by(scenario.members.size, at => Coop(at)).filter(coop => coop != me),
    machines: member.machines,
    lending_limit: member.lending_limit,
    retry_after,
    onward_wait: 3 * retry_after,  // enough for a request and an offer to be lost once each
  }

  Site { node: Node.new(settings), submissions: scenario.submissions(me) }
}

fn Site.next_submission(self) -> Seconds? { @submissions.get(@submitted_count)?.at }

fn Site.take_submitted(edit self, now: Seconds) -> List<Job> {
  var jobs = List<Job>()
  while @next_submission() == now {
    jobs.push(@submissions[@submitted_count].job)
    @submitted_count += 1
  }

  jobs
}

type World { sites: List<Site>, network: Network, last_finish: Seconds = 0 }
  claim every at, site in @sites { site.node.me == Coop(at) }
  // Each packet was written by the node that it's from, and only reaches the one that it's for.
  claim every packet: Packet {
    if @network.carries(packet) { is_genuine(@sites, packet) }
  }
  claim every site in @sites {
    every packet in site.node.post.heard + site.inbox {
      packet.to == site.node.me and is_genuine(@sites, packet)
    }
  }

spec fn is_genuine(sites: [Site], packet: Packet) -> Bool {
  sites.get(Int(packet.from)) is some(sender) and sender.node.post.wrote(packet)
}

fn earlier(a: Seconds?, b: Seconds?) -> Seconds? {
  if a is some(first) and b is some(second) { min(first, second) } else { a else b }
}

fn World.next_time(self) -> Seconds? {
  var next = @network.next_arrival()
  for site in @sites {
    next = earlier(next, earlier(site.wake, site.next_submission()))
  }

  next
}

fn World.step<E>(edit self, coop: Coop, now: Seconds, watch: fn(Step) fails E) {
  edit site = @sites[Int(coop)]
  submitted = site.take_submitted(now)
  if submitted.is_empty() and site.inbox.is_empty() and site.wake != now { return }

  output = site.node.step(now, submitted, site.inbox)
  prove every packet: Packet {
    if (old @sites)[Int(coop)].node.post.wrote(packet) { site.node.post.wrote(packet) }
  }

  watch(Step { now, coop, submitted, arrived: site.inbox, output, ledger: site.node.ledger })
  site.inbox.clear()
  site.wake = site.node.next_wake()
  for packet in output.packets { @network.send(packet, now) }
  for event in output.events { @count(event, coop, now) }
}

fn World.count(edit self, event: Event, coop: Coop, now: Seconds) {
  match event {
    :finished(run) => {
      edit owner = @sites[Int(run.job.owner)]
      owner.stats.waits.push(run.started - owner.submissions[run.job.number - 1].at)
      @last_finish = now
    }
    :evicted(run) => @sites[Int(run.job.owner)].stats.work_lost += now - run.started
    :sent(job, to) => if coop != job.owner {
      edit stats = @sites[Int(job.owner)].stats
      if to == job.owner { stats.sent_home += 1 } else { stats.sent_onward += 1 }
    }
    :started(_)
      | :turned_away(_)
      | :asked(_, _)
      | :offered(_, _)
      | :declined(_)
      | :booked(_, _) => {}
  }
}

// Runs until every job has finished and every message has been acknowledged.
pub fn run<E>(scenario: Scenario, watch: fn(Step) fails E) -> Outcome {
  var world = World {
    sites: List.filled_by(scenario.members.size, at => Site.new(scenario, Coop(at))),
    network: Network.new(scenario.network, scenario.network_rng()),
  }

  while world.next_time() is some(now) {
    while world.network.deliver(now) is some(packet) {
      world.sites[Int(packet.to)].inbox.push(packet)
    }

    for at in 0..world.sites.size { world.step(Coop(at), now, watch) }
  }

  Outcome {
    stats: world.sites.map(site => site.stats),
    ledgers: world.sites.map(site => site.node.ledger),
    last_finish: world.last_finish,
    receipts: world.network.receipts,
    other_packets: world.network.others,
  }
}

// What would have happened to the same jobs with no pool.
pub fn run_alone(scenario: Scenario) -> Outcome {
  members = scenario.members.map(member => Member { ..member, lending_limit: 0 })
  run(Scenario { ..scenario, members }, _ => {})
}
