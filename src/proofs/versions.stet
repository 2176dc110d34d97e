// That no job is lost or repeated. An eviction turns one version of a job into another, which may
// have more saved work, so it never changes how many versions there are. None of this runs.
part of simulation

// Between any two steps, a job that has been submitted is in exactly one place: at a node, on its
// way to one, or finished. No other version of it is anywhere, and nor is any other job.
pub proof fn is_in_one_place(world: World, job: Job) {
  spec latest = world.latest_version(job)
  claim (latest is some(found) and found.is_version_of(job)) == world.has_submitted(job)
  claim every version: Job {
    if version.is_version_of(job) { world.times_anywhere(version) == Int(latest == version) }
  }

  claim world.times_traveling(job) >= 0 and world.times_submitted(job) <= 1

  start = world.first_version(job)
  evictions = evictions_at(world.sites)
  prove every version: Job {
    if version.is_version_of(job) {
      world.times_anywhere(version) >= 0
        and world.times_anywhere(version)
          == start.count_of(version) + net_copies(evictions, version)
    }
  } by {
    is_submitted_once(world, version)
    versions_add_up(world, version)
  }

  as_many_survive(start, evictions, job)

  sent_jobs_arrive(world, job)
}

spec fn World.has_submitted(self, job: Job) -> Bool {
  is_as_submitted(@sites, job) and job.number <= @sites[Int(job.owner)].submitted_count
}

spec fn World.times_submitted(self, job: Job) -> Int {
  @sites.sum(site => site.times_submitted(job))
}

spec fn World.times_at_nodes(self, job: Job) -> Int { @sites.sum(site => site.node.copies(job)) }

spec fn World.times_traveling(self, job: Job) -> Int {
  @sites.sum(site => copies_in(site.node.post.sent, job))
    - @sites.sum(site => copies_in(site.node.post.delivered, job))
}

spec fn World.times_finished(self, job: Job) -> Int {
  @sites.sum(site => site.node.finished.count(run => run.job == job))
}

spec fn World.times_anywhere(self, job: Job) -> Int {
  @times_at_nodes(job) + @times_traveling(job) + @times_finished(job)
}

spec fn without_each(jobs: [Job], removed: [Job]) -> [Job] {
  last = removed.last() else return jobs
  rest = without_each(jobs, removed[..removed.size - 1])
  if rest.find(last) is some(at) { rest.without(at) } else { rest }
}

proof fn removes_each(jobs: [Job], removed: [Job]) {
  require every job: Job { removed.count_of(job) <= jobs.count_of(job) }

  claim without_each(jobs, removed).size == jobs.size - removed.size
  claim every job: Job {
    without_each(jobs, removed).count_of(job) == jobs.count_of(job) - removed.count_of(job)
  }

  if removed.last() is some(last) { removes_each(jobs, removed[..removed.size - 1]) }
}

// What these evictions leave of some versions of a job.
spec fn survivors(start: [Job], evictions: [Eviction], job: Job) -> [Job] {
  opaque
  own = evictions.filter(each => each.run.job.is_version_of(job))
  without_each(start + own.map(each => each.left_as), own.map(each => each.run.job))
}

proof fn as_many_survive(start: [Job], evictions: [Eviction], job: Job) {
  require every version in start { version.is_version_of(job) }
  require every each in evictions { each.left_as.is_version_of(each.run.job) }
  require every version: Job {
    if version.is_version_of(job) {
      start.count_of(version) + net_copies(evictions, version) >= 0
    }
  }

  spec left = survivors(start, evictions, job)
  claim left.size == start.size
  claim every version: Job {
    left.count_of(version)
      == if version.is_version_of(job) {
        start.count_of(version) + net_copies(evictions, version)
      } else {
        0
      }
  }

  own = evictions.filter(each => each.run.job.is_version_of(job))
  made = own.map(each => each.left_as)
  ended = own.map(each => each.run.job)
  prove every version: Job {
    made.count_of(version) - ended.count_of(version)
      == if version.is_version_of(job) { net_copies(evictions, version) } else { 0 }
  } by {
    counts_own_evictions(evictions, job, version)
  }

  removes_each(start + made, ended)
}

proof fn counts_own_evictions(evictions: [Eviction], job: Job, version: Job) {
  require every each in evictions { each.left_as.is_version_of(each.run.job) }

  spec own = evictions.filter(each => each.run.job.is_version_of(job))
  claim own.map(each => each.left_as).count_of(version)
      - own.map(each => each.run.job).count_of(version)
    == if version.is_version_of(job) { net_copies(evictions, version) } else { 0 }

  if evictions.size > 0 {
    counts_own_evictions(evictions[..evictions.size - 1], job, version)
  }
}

spec fn evictions_at(sites: [Site]) -> [Eviction] {
  claim every each in result { each.left_as.is_version_of(each.run.job) }
  claim every job: Job {
    net_copies(result, job) == sites.sum(site => net_copies(site.node.evictions, job))
  }

  last = sites.last() else return []
  evictions_at(sites[..sites.size - 1]) + last.node.evictions
}

// The job as its owner submitted it, if it has yet.
spec fn World.first_version(self, job: Job) -> [Job] {
  if @has_submitted(job) { [@sites[Int(job.owner)].submissions[job.number - 1].job] } else { [] }
}

spec fn World.latest_version(self, job: Job) -> Job? {
  survivors(@first_version(job), evictions_at(@sites), job).first()
}

proof fn versions_add_up(world: World, job: Job) {
  claim world.times_anywhere(job)
    == world.times_submitted(job) + net_copies(evictions_at(world.sites), job)
  claim world.times_at_nodes(job) >= 0
    and world.times_traveling(job) >= 0
    and world.times_finished(job) >= 0

  sent_jobs_arrive(world, job)
  balances_add_up(world.sites, job)
  prove every site in world.sites { site.node.copies(job) >= 0 }
  prove world.sites.sum(site => site.node.balance(job)) == world.times_submitted(job)
}
