// How the rules for a whole run follow from those for each node. Only proofs use this.
part of simulation

spec fn is_genuine(sites: [Site], packet: Packet) -> Bool {
  sites.get(Int(packet.from)) is some(sender) and sender.node.post.wrote(packet)
}

spec fn has_true_cargo(sites: [Site], packet: Packet) -> Bool {
  every job in packet.cargo() {
    is_as_submitted(sites, job) and not job.excludes.has(packet.to)
  }
}

proof fn cargo_stays_true(before: [Site], after: [Site], packet: Packet) {
  require before.size == after.size, has_true_cargo(before, packet)
  require every at, site in after { site.submissions == before[at].submissions }

  claim has_true_cargo(after, packet)
}

proof fn sends_only_what_it_got(site: Site, packet: Packet, job: Job) {
  require every version: Job { site.node.balance(version) == site.times_submitted(version) }
  require site.node.post.wrote(packet), packet.cargo().has(job)

  claim site.has_got(job)

  prove site.node.post.sent.any(letter => cargo(letter.message).has(job))
  prove copies_in(site.node.post.sent, job) > 0

  if not site.has_got(job) {
    prove every version: Job {
      if version.is_version_of(job) {
        0 <= copies_in(site.node.post.sent, version) <= net_copies(site.node.evictions, version)
      }
    } by {
      delivers_what_it_heard(site.node.post)
      prove site.times_submitted(version) == 0
      prove site.node.copies(version) >= 0
      prove not site.node.post.delivered.any(letter => cargo(letter.message).has(version))
    }

    as_many_survive([], site.node.evictions, job)
  }
}

spec fn Site.has_got(self, job: Job) -> Bool {
  @submissions.any(each => each.job.is_version_of(job))
    or @node.post.heard.any(heard => heard.cargo().any(each => each.is_version_of(job)))
}

spec fn Site.is_set_up(self, scenario: Scenario, me: Coop) -> Bool {
  scenario.members.get(Int(me)) is some(member)
    and @node.me == me
    and @node.machines.count == member.machines
    and @node.machines.lending_limit == member.lending_limit
    and @node.machines.lets_finish == member.lets_finish
    and (every at in 0..scenario.members.size { @node.partners.has(Coop(at)) == (Coop(at) != me) })
    and member.asks_for(@submissions, me)
}

spec fn Site.times_submitted(self, job: Job) -> Int {
  @submissions.first_items(@submitted_count).count(each => each.job == job)
}

spec fn World.is_at_rest(self) -> Bool {
  every site in @sites {
    site.wake is none and site.submitted_count >= site.submissions.size
  }
}

spec fn World.has(self, site: Site) -> Bool { @sites.any(each => identical(each, site)) }

proof fn link_is_reliable(world: World, from: Site, to: Site) {
  require world.has(from), world.has(to)

  spec sent = messages_with(from.node.post.sent, to.node.me)
  spec delivered = messages_with(to.node.post.delivered, from.node.me)
  claim to.node.post.hears_truly(from.node.post)
  claim delivered.is_prefix_of(sent)
  claim if world.is_at_rest() { delivered == sent }

  delivers_once_and_in_order(from.node.post, to.node.post)
  if world.is_at_rest() { delivers_everything(from.node.post, to.node.post) }
}

spec fn copies_with(letters: [Letter], peer: Coop, job: Job) -> Int {
  messages_with(letters, peer).sum(message => cargo(message).count_of(job))
}

// A node's letters can be added up peer by peer.
proof fn sum_by_peer(sites: [Site], letters: [Letter], job: Job) {
  require every at, site in sites { Int(site.node.me) == at }

  spec by_peer = sites.sum(site => copies_with(letters, site.node.me, job))
  claim by_peer <= copies_in(letters, job)
  claim if every letter in letters { 0 <= Int(letter.peer) < sites.size } {
    by_peer == copies_in(letters, job)
  }

  if letters.last() is some(last) {
    rest = letters[..letters.size - 1]
    sum_by_peer(sites, rest, job)

    if 0 <= Int(last.peer) < sites.size {
      sum_differs_at(
        sites,
        Int(last.peer),
        site => copies_with(letters, site.node.me, job),
        site => copies_with(rest, site.node.me, job),
      )
    }
  }
}

// A job never arrives more often than it was sent. At rest, it has arrived every time.
proof fn sent_jobs_arrive(world: World, job: Job) {
  claim world.times_traveling(job) >= 0
  claim if world.is_at_rest() { world.times_traveling(job) == 0 }

  sites = world.sites
  prove every from in sites {
    every to in sites {
      copies_with(to.node.post.delivered, from.node.me, job)
        <= copies_with(from.node.post.sent, to.node.me, job)
    }
  } by {
    link_is_reliable(world, from, to)
  }

  prove every site in sites {
    copies_in(site.node.post.delivered, job)
      == sites.sum(from => copies_with(site.node.post.delivered, from.node.me, job))
  } by {
    delivers_what_it_heard(site.node.post)
    sum_by_peer(sites, site.node.post.delivered, job)
  }

  sum_by_rows_or_columns(
    sites,
    sites,
    (to, from) => copies_with(to.node.post.delivered, from.node.me, job),
    to => copies_in(to.node.post.delivered, job),
    from => arrivals_from(sites, from, job),
  )
  prove every from in sites {
    arrivals_from(sites, from, job) <= copies_in(from.node.post.sent, job)
  } by {
    sum_by_peer(sites, from.node.post.sent, job)
  }

  if world.is_at_rest() {
    prove every from in sites {
      every to in sites {
        copies_with(to.node.post.delivered, from.node.me, job)
          == copies_with(from.node.post.sent, to.node.me, job)
      }
    } by {
      link_is_reliable(world, from, to)
    }

    prove every from in sites {
      arrivals_from(sites, from, job) == copies_in(from.node.post.sent, job)
    } by {
      has_heard_from_every_peer(from.node.post)
      sum_by_peer(sites, from.node.post.sent, job)
    }
  }
}

spec fn arrivals_from(sites: [Site], from: Site, job: Job) -> Int {
  sites.sum(to => copies_with(to.node.post.delivered, from.node.me, job))
}

// Only its owner submits a job, and only under its number.
proof fn is_submitted_once(world: World, job: Job) {
  claim world.times_submitted(job) == Int(
    world.sites.get(Int(job.owner)) is some(owner)
      and job.number <= owner.submitted_count
      and owner.submissions.get(job.number - 1) is some(each)
      and each.job == job
  )

  prove every at, site in world.sites { at == Int(job.owner) or site.times_submitted(job) == 0 }

  if world.sites.get(Int(job.owner)) is some(owner) {
    sum_differs_at(world.sites, Int(job.owner), site => site.times_submitted(job), _ => 0)
    done = owner.submissions.first_items(owner.submitted_count)
    if 1 <= job.number <= done.size {
      count_differs_at(done, job.number - 1, each => each.job == job, _ => false)
    }
  }
}

proof fn balances_add_up(sites: [Site], job: Job) {
  claim sites.sum(site => site.node.balance(job))
    == sites.sum(site => site.node.copies(job))
      + sites.sum(site => site.node.finished.count(run => run.job == job))
      + sites.sum(site => copies_in(site.node.post.sent, job))
      - sites.sum(site => copies_in(site.node.post.delivered, job))
      - sites.sum(site => net_copies(site.node.evictions, job))
}

// Apart from what evictions change, the job is exactly the one that its owner has under that
// number.
spec fn is_as_submitted(sites: [Site], job: Job) -> Bool {
  sites.get(Int(job.owner)) is some(owner)
    and owner.submissions.get(job.number - 1) is some(each)
    and each.job.is_version_of(job)
}

proof fn finishes_once(world: World, job: Job) {
  require world.is_at_rest()

  claim if is_as_submitted(world.sites, job) {
    world.has_finished_once(job)
  } else {
    world.times_finished(job) == 0
  }

  is_in_one_place(world, job)
  prove every version: Job {
    world.times_finished(version) == world.times_anywhere(version)
  } by {
    sent_jobs_arrive(world, version)
    prove world.times_at_nodes(version) == 0
  }
}

proof fn receipts_arrive(world: World, host: Site, owner: Site) {
  require world.has(host), world.has(owner)

  spec issued = receipts_to(host.node.post.sent, owner.node.me)
  spec arrived = receipts_from(owner.node.post.heard, host.node.me)
  claim if world.is_at_rest() {
    every receipt in issued { arrived.has(receipt) }
  }

  claim every receipt in arrived { issued.has(receipt) }

  link_is_reliable(world, host, owner)
  delivers_what_it_heard(owner.node.post)
  receipts_are_messages(host.node.post.sent, owner.node.me)
}

proof fn receipts_are_messages(letters: [Letter], owner: Coop) {
  claim every receipt: Receipt {
    receipts_to(letters, owner).has(receipt) == messages_with(letters, owner).has(:receipt(receipt))
  }
}

spec fn Site.agrees_with(self, owner: Site) -> Bool {
  given = @node.ledger.account(owner.node.me).given
  received = owner.node.ledger.account(@node.me).received
  given.jobs == received.jobs and given.total == received.total
}

proof fn ledgers_agree(world: World) {
  require world.is_at_rest()

  claim every host in world.sites {
    every owner in world.sites { host.agrees_with(owner) }
  } by {
    receipts_arrive(world, host, owner)
    issued = receipts_to(host.node.post.sent, owner.node.me)
    prove every a in issued {
      every b in issued { a.job != b.job or a == b }
    } by {
      receipts_are_right(
        world,
        host,
        Notice { owner: owner.node.me, receipt: a },
        Notice { owner: owner.node.me, receipt: b },
      )
    }

    tallies_agree(
      host.node.ledger.account(owner.node.me).given,
      owner.node.ledger.account(host.node.me).received,
      issued,
      receipts_from(owner.node.post.heard, host.node.me),
    )
  }
}
