// Our own jobs come first: they start as soon as a machine isn't running another of ours, and evict
// a guest if they must. machines.stet chooses the machine.
part of node

// If one of our jobs is waiting at home, every machine is running another of ours.
spec fn Node.puts_own_work_first(self) -> Bool {
  @backlog.is_empty() or @machines.own.size == @machines.count
}

fn Node.start_own_jobs(edit self, now: Seconds) {
  claim if (old self).sends_homebound_guests_by(now) { @sends_homebound_guests_by(now) }
  claim @puts_own_work_first()
  claim @took_on(old self, [])

  while @machines.has_room_for_own() and not @backlog.is_empty() {
    invariant @took_on(old self, [])

    job = @backlog.take_for(@me) else panic("a job never excludes its owner")
    if @machines.start_own(@next_run(job, now)) is some(guest) { @evict(guest, now) }
    @events.push(:started(job))
  }
}

fn Node.evict(edit self, run: Run, now: Seconds) {
  claim @took_on(old self, [run.job])

  job = run.evicted_job(@me, now)
  @evictions = proof_only(@evictions + [Eviction { run, at: now, left_as: job }])
  @events.push(:evicted(run))
  @displace(job, now)
}
