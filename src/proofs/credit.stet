// How each receipt follows from a job that has finished. None of this runs.
part of simulation

// Between any two steps, a job that's in either side's tally has finished.
pub proof fn earns_nothing_until_finished(
  world: World,
  host: Site,
  owner: Site,
  number: JobNumber,
) {
  require world.has(host), world.has(owner)
  require host.node.ledger.account(owner.node.me).given.jobs.has(number)
    or owner.node.ledger.account(host.node.me).received.jobs.has(number)

  claim world.sites.any(
    site => site.node.finished.any(
      run => run.job.owner == owner.node.me and run.job.number == number
    )
  )

  seconds = host.node.ledger.account(owner.node.me).given.jobs.get(number)
    else owner.node.ledger.account(host.node.me).received.jobs[number]
  receipt = Receipt { job: number, seconds }
  receipts_arrive(world, host, owner)
  charges_only_shares(world, host, Notice { owner: owner.node.me, receipt })
}

spec fn Site.has_finished(self, job: Job) -> Bool { @node.finished.any(run => run.job == job) }

proof fn finished_is_latest(world: World, site: Site, job: Job) {
  require world.has(site), site.has_finished(job)

  claim world.has_submitted(job) and world.times_finished(job) == 1

  prove world.times_finished(job) > 0

  versions_add_up(world, job)
  is_in_one_place(world, job)
}

// An owner's job of one number only finishes at one node, and with one list of shares.
proof fn finishes_in_one_way(world: World, site: Site, job: Job, other_site: Site, other: Job) {
  require world.has(site), site.has_finished(job)
  require world.has(other_site), other_site.has_finished(other)
  require job.owner == other.owner, job.number == other.number

  claim job == other and site.node.me == other_site.node.me

  finished_is_latest(world, site, job)
  finished_is_latest(world, other_site, other)
  prove job == other by {
    versions_add_up(world, job)
    versions_add_up(world, other)
    is_in_one_place(world, job)
  }

  has_one_finisher(world.sites, job, Int(site.node.me), Int(other_site.node.me))
}

proof fn has_one_finisher(sites: [Site], job: Job, at: Int, other: Int) {
  require 0 <= at < sites.size, 0 <= other < sites.size
  require sites[at].has_finished(job), sites[other].has_finished(job)

  claim at == other or sites.sum(site => site.node.finished.count(run => run.job == job)) >= 2
}

// This node has finished a job of which the notice gives the host's share.
spec fn Site.vouches_for(self, notice: Notice, host: Coop) -> Bool {
  @node.finished.any(run => is_share(notice, run.job, host, @node.me))
}

spec fn is_share(notice: Notice, job: Job, host: Coop, finisher: Coop) -> Bool {
  if host == finisher {
    is_finishers_share(notice, job, host)
  } else {
    is_kept_share(notice, job, host)
  }
}

spec fn Site.has_charged(self, notice: Notice) -> Bool {
  receipts_to(@node.post.sent, notice.owner).has(notice.receipt)
}

proof fn notices_are_messages(letters: [Letter], notice: Notice) {
  claim notices_in(letters).has(notice) == letters.any(letter => letter.message == :notice(notice))
}

proof fn sends_what_it_vouches_for(site: Site, notice: Notice, host: Coop) {
  claim messages_with(site.node.post.sent, host).has(:notice(notice))
    == (host != site.node.me and site.vouches_for(notice, host))

  prove (site.node.post.sent.count_of(Letter { peer: host, message: :notice(notice) }) > 0)
    == (host != site.node.me and site.vouches_for(notice, host))
}

proof fn charges_what_it_knows_of(host: Site, notice: Notice) {
  claim host.has_charged(notice)
    == (host.vouches_for(notice, host.node.me)
      or host.node.post.delivered.any(letter => letter.message == :notice(notice)))

  notices_are_messages(host.node.post.delivered, notice)
}

proof fn charges_only_shares(world: World, host: Site, notice: Notice) {
  require world.has(host), host.has_charged(notice)

  claim world.sites.any(site => site.vouches_for(notice, host.node.me))

  charges_what_it_knows_of(host, notice)
  if host.node.post.delivered.first_where(letter => letter.message == :notice(notice))
      is some(letter) {
    delivers_what_it_heard(host.node.post)
    sender = world.sites[Int(letter.peer)]
    link_is_reliable(world, sender, host)
    prove messages_with(host.node.post.delivered, sender.node.me).has(:notice(notice))
    sends_what_it_vouches_for(sender, notice, host.node.me)
  }
}

// A receipt is for its host's share of a job that finished once, so no two conflict.
proof fn receipts_are_right(world: World, host: Site, a: Notice, b: Notice) {
  require world.has(host), host.has_charged(a), host.has_charged(b), a.owner == b.owner

  claim a.receipt.job != b.receipt.job or a == b

  me = host.node.me
  charges_only_shares(world, host, a)
  charges_only_shares(world, host, b)
  if a.receipt.job == b.receipt.job
      and world.sites.first_where(site => site.vouches_for(a, me)) is some(one)
      and world.sites.first_where(site => site.vouches_for(b, me)) is some(other)
      and one.node.finished.first_where(run => is_share(a, run.job, me, one.node.me)) is some(first)
      and other.node.finished.first_where(run => is_share(b, run.job, me, other.node.me))
        is some(second) {
    finishes_in_one_way(world, one, first.job, other, second.job)
  }
}

proof fn charges_every_share(world: World, finisher: Site, host: Site, notice: Notice) {
  require world.is_at_rest(), world.has(finisher), world.has(host)
  require finisher.vouches_for(notice, host.node.me)

  claim host.has_charged(notice)

  charges_what_it_knows_of(host, notice)
  if host.node.me != finisher.node.me {
    sends_what_it_vouches_for(finisher, notice, host.node.me)
    link_is_reliable(world, finisher, host)
    prove messages_with(host.node.post.delivered, finisher.node.me).has(:notice(notice))
    prove host.node.post.delivered.any(letter => letter.message == :notice(notice))
  }
}

proof fn gets_its_share(world: World, finisher: Site, job: Job, host: Site) {
  require world.is_at_rest(), world.has(finisher), world.has(host), finisher.has_finished(job)

  claim is_credited(job, host.node.me, finisher.node.me, host.node.ledger)

  me = host.node.me
  share = share_of(job, me, finisher.node.me)
  notice_gives_share(job, me, finisher.node.me)
  if credit_for(job, host.node.ledger) is some(seconds) {
    notice = Notice { owner: job.owner, receipt: Receipt { job: job.number, seconds } }
    charges_only_shares(world, host, notice)
    if world.sites.first_where(site => site.vouches_for(notice, me)) is some(site)
        and site.node.finished.first_where(run => is_share(notice, run.job, me, site.node.me))
          is some(last) {
      finishes_in_one_way(world, finisher, job, site, last.job)
    }
  } else if share > 0 {
    notice = Notice { owner: job.owner, receipt: Receipt { job: job.number, seconds: share } }
    charges_every_share(world, finisher, host, notice)
  }
}

proof fn notice_gives_share(job: Job, host: Coop, finisher: Coop) {
  spec share = share_of(job, host, finisher)
  claim 0 <= share <= job.takes
  claim every notice: Notice {
    is_share(notice, job, host, finisher)
      == (notice.is_about(job) and share > 0 and notice.receipt.seconds == share)
  }
}

proof fn hosts_are_sites(world: World, finisher: Site, job: Job, share: Share) {
  require world.is_at_rest(),
    world.has(finisher),
    finisher.has_finished(job),
    job.shares().has(share)

  claim 0 <= Int(share.host) < world.sites.size

  if share.host != finisher.node.me {
    notice = Notice {
      owner: job.owner,
      receipt: Receipt { job: job.number, seconds: share.seconds },
    }

    prove finisher.vouches_for(notice, share.host)
    sends_what_it_vouches_for(finisher, notice, share.host)
    prove finisher.node.post.sent.any(letter => letter.peer == share.host)
    has_heard_from_every_peer(finisher.node.post)
  }
}

// Saved work can be added up host by host.
proof fn sum_by_host(sites: [Site], shares: [Share]) {
  require every at, site in sites { Int(site.node.me) == at }
  require every share in shares { 0 <= Int(share.host) < sites.size }

  claim sites.sum(site => total_at(shares, site.node.me)) == total(shares)

  if shares.last() is some(last) {
    rest = shares[..shares.size - 1]
    sum_by_host(sites, rest)
    sum_differs_at(
      sites,
      Int(last.host),
      site => total_at(shares, site.node.me),
      site => total_at(rest, site.node.me),
    )
  }
}

proof fn credits_add_up(world: World, finisher: Site, job: Job) {
  require world.is_at_rest(), world.has(finisher), finisher.has_finished(job)

  claim is_paid_in_full(job, finisher.node.me, world.sites.map(site => site.node.ledger))

  prove every host in world.sites {
    is_credited(job, host.node.me, finisher.node.me, host.node.ledger)
  } by {
    gets_its_share(world, finisher, job, host)
  }

  prove every share in job.shares() { 0 <= Int(share.host) < world.sites.size } by {
    hosts_are_sites(world, finisher, job, share)
  }

  prove job.kept_at(job.owner) == 0

  sum_by_host(world.sites, job.shares())
  sum_differs_at(
    world.sites,
    Int(finisher.node.me),
    site => credit_for(job, site.node.ledger) else 0,
    site => total_at(job.shares(), site.node.me),
  )
}
