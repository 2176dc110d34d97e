// Build jobs, and the queue in which they wait for a machine.
//
// Here and in machines.stet, `f_spec` states a rule for claims to use, and `f` is the code that's
// proved to agree with it. They're written separately, so that one slip can't change both.
import ./basics { Coop, Seconds }
import ./progress { Progress, Saving, Share, has_one_share, total, total_at }

// Each cooperative numbers its own jobs, in the order that they were submitted.
pub type JobNumber = Int

// After this many fruitless evictions in a row, a job is homebound: it only runs at home.
const max_fruitless_evictions = 3

// A job carries its owner's exclusions, so that a host can obey them when it sends the job onward.
pub data Job {
  owner: Coop,
  number: JobNumber,
  takes: Seconds,
  excludes: List<Coop> = [],
  // This is none if the job never saves. It's behind a pointer, since a run holds millions of jobs.
  progress: Frozen<Progress>? = none,
  // How many of its latest evictions in a row, at any hosts, added nothing to its saved work.
  fruitless_evictions: Int = 0,
} where takes > 0, not excludes.has(owner), is_partly_done(progress, takes, owner)

// Its saved work is less than all of it, and none of that was done at home.
fn is_partly_done(progress: Frozen<Progress>?, takes: Seconds, owner: Coop) -> Bool {
  so_far = progress else return true
  so_far.saved() < takes and so_far.shares.all(share => share.host != owner)
}

// The two differ in nothing but what evictions change: saved work, and the count of fruitless ones.
pub spec fn Job.is_version_of(self, other: Job) -> Bool {
  @owner == other.owner
    and @number == other.number
    and @takes == other.takes
    and @excludes == other.excludes
    and @saving() == other.saving()
}

pub spec fn Job.is_new(self) -> Bool { @shares().is_empty() and @fruitless_evictions == 0 }

pub fn Job.saving(self) -> Saving? { @progress?.saving }

pub fn Job.saved(self) -> Seconds { @progress?.saved() else 0 }

pub fn Job.shares(self) -> [Share] {
  if @progress is some(progress) { progress.shares } else { [] }
}

pub spec fn Job.kept_at(self, host: Coop) -> Int {
  claim result >= 0 and every seconds: Seconds {
    @shares().has(Share { host, seconds }) == (seconds > 0 and seconds == result)
  }

  proof has_one_share(@shares(), host)

  total_at(@shares(), host)
}

pub spec fn Job.work_left(self) -> Int {
  claim result > 0

  @takes - total(@shares())
}

// The share of the host that finishes it: all of its work that wasn't kept from another host.
pub fn Job.finishers_share(self, host: Coop) -> Seconds {
  claim result == @kept_at(host) + @work_left()

  @takes - @shares().sum(share => if share.host == host { 0 } else { share.seconds })
}

// How long its next run occupies a machine before it does any work.
pub fn Job.time_to_resume(self) -> Seconds {
  if @saving() is some(saving) and @saved() > 0 { saving.resume_takes } else { 0 }
}

// The 3 is written out on purpose. If this used max_fruitless_evictions, a slip in that constant
// would change the rule along with the code, and the proofs would still pass.
pub spec fn Job.is_homebound_spec(self) -> Bool { @fruitless_evictions >= 3 }

pub fn Job.is_homebound(self) -> Bool {
  claim result == @is_homebound_spec()

  @fruitless_evictions >= max_fruitless_evictions
}

pub spec fn Job.is_homebound_guest_at(self, coop: Coop) -> Bool {
  coop != @owner and @is_homebound_spec()
}

pub spec fn Job.may_visit_spec(self, coop: Coop) -> Bool {
  not @excludes.has(coop) and not @is_homebound_guest_at(coop)
}

pub fn Job.may_visit(self, coop: Coop) -> Bool {
  claim result == @may_visit_spec(coop)

  if @is_homebound() { coop == @owner } else { not @excludes.has(coop) }
}

fn go_to_same_places(a: Job, b: Job) -> Bool {
  a.excludes == b.excludes and a.is_homebound() == b.is_homebound() and a.owner == b.owner
}

fn is_older(a: Job, b: Job) -> Bool { a.number < b.number }

// One cooperative's waiting jobs. Jobs that may go to the same places share a lane, so finding work
// for a host never means passing over a long run of jobs that can't go there.
pub type Backlog { lanes: List<Heap<Job>> = [] }
  claim every lane in @lanes { is_lane(lane.items()) }

spec fn is_lane(jobs: [Job]) -> Bool {
  jobs.size > 0
    and is_heap(jobs, is_older)
    and every job in jobs { go_to_same_places(job, jobs[0]) }
}

pub spec fn Backlog.copies(self, job: Job) -> Int { @lanes.sum(lane => lane.items().count_of(job)) }

pub fn Backlog.new() -> Backlog { Backlog {} }

pub fn Backlog.is_empty(self) -> Bool {
  claim if result {
    every job: Job { @copies(job) == 0 }
  }

  @lanes.is_empty()
}

// A job that comes home gets its old place back.
pub fn Backlog.add(edit self, take job: Job) {
  claim every other: Job {
    @copies(other) == (old self).copies(other) + Int(other == old job)
  }

  if @lanes.find_where(lane => go_to_same_places(front(lane), job)) is some(at) {
    @lanes[at].push(job, is_older)
  } else {
    @lanes.push(Heap.of([job], is_older))
  }
}

pub fn Backlog.has_job_for(self, coop: Coop) -> Bool {
  claim every job: Job {
    if @copies(job) > 0 and job.may_visit_spec(coop) { result }
  }

  @lanes.any(lane => front(lane).may_visit(coop))
}

// Removes the oldest job that may run at `coop`.
pub fn Backlog.take_for(edit self, coop: Coop) -> Job? {
  claim if result is some(job) { job.may_visit_spec(coop) }

  // The job that's returned is removed, and no other is.
  claim every job: Job { @copies(job) == (old self).copies(job) - Int(result == job) }

  // No job that may run there is passed over for a newer one, or for none.
  claim every job: Job {
    if (old self).copies(job) > 0 and job.may_visit_spec(coop) {
      result is some(taken) and taken.number <= job.number
    }
  }

  at = try @lanes.find_min_by(lane => (not front(lane).may_visit(coop), front(lane).number))
  if not front(@lanes[at]).may_visit(coop) { return none }
  job = @lanes[at].pop(is_older)
  if @lanes[at].is_empty() { _ = @lanes.remove(at) }
  job
}

fn front(lane: Heap<Job>) -> read Job { lane.peek() else panic("an empty lane is removed") }
