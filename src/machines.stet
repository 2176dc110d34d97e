// One cooperative's build machines. Each is idle, runs a job, or is held for a guest on its way.
// Each `f_spec` is the rule that the function `f` below it is proved to follow.
import ./basics { Coop, Seconds }
import ./jobs { Job }
import ./progress { total }

// `job` is as it was when the run started. A node numbers its runs in the order that they start.
pub data Run { job: Job, started: Seconds, order: Int }

// The time for which it has run, less any that it has to spend on resuming first.
pub spec fn Run.time_working(self, now: Seconds) -> Int {
  resuming = if @job.shares().is_empty() { 0 } else { @job.saving()?.resume_takes else 0 }
  now - @started - resuming
}

pub spec fn Run.is_over(self, now: Seconds) -> Bool { @time_working(now) >= @job.work_left() }

pub fn Run.ends(self) -> Seconds {
  claim @time_working(result) == @job.work_left()

  @started + @job.time_to_resume() + @job.takes - @job.saved()
}

spec fn Run.is_nearly_done_spec(self, lets_finish: Seconds, now: Seconds) -> Bool {
  lets_finish > 0 and @time_working(now) + lets_finish >= @job.work_left()
}

// A run that's still going has at least a second left, so for 0s its end needn't be worked out.
fn Run.is_nearly_done(self, lets_finish: Seconds, now: Seconds) -> Bool {
  claim result == @is_nearly_done_spec(lets_finish, now)

  lets_finish > 0 and @ends() - now <= lets_finish
}

pub fn Run.time_resuming(self, now: Seconds) -> Seconds {
  min(now - @started, @job.time_to_resume())
}

// This includes the saved work that the run began with.
fn Run.work_done(self, now: Seconds) -> Seconds {
  claim result == total(@job.shares()) + max(@time_working(now), 0)

  @job.saved() + now - @started - @time_resuming(now)
}

pub fn Run.work_saved(self, now: Seconds) -> Seconds {
  @job.saving()?.last_save(@work_done(now)) else 0
}

// The work since its last save, or all of it if it has no save that counts.
spec fn Run.work_unsaved_spec(self, now: Seconds) -> Int {
  opaque
  done = total(@job.shares()) + max(@time_working(now), 0)
  saving = @job.saving() else return done
  since_save = done % saving.saves_every
  if done - since_save > saving.resume_takes { since_save } else { done }
}

pub fn Run.work_unsaved(self, now: Seconds) -> Seconds {
  claim result == @work_unsaved_spec(now)

  @work_done(now) - @work_saved(now)
}

// It has less to lose than the other, or as much and didn't start earlier.
spec fn Run.is_cheaper_than(self, other: Run, now: Seconds) -> Bool {
  @work_unsaved_spec(now) < other.work_unsaved_spec(now)
    or (@work_unsaved_spec(now) == other.work_unsaved_spec(now) and @order >= other.order)
}

// A guest that's nearly done gives way after any that isn't.
spec fn Run.gives_way_before(self, other: Run, lets_finish: Seconds, now: Seconds) -> Bool {
  if @is_nearly_done_spec(lets_finish, now) == other.is_nearly_done_spec(lets_finish, now) {
    @is_cheaper_than(other, now)
  } else {
    other.is_nearly_done_spec(lets_finish, now)
  }
}

// The job that leaves has no less saved work than it came with, and has gained no more than this
// run did. The gain is all this host's.
pub spec fn Run.does_no_harm(self, left_as: Job, host: Coop, now: Seconds) -> Bool {
  gained = total(left_as.shares()) - total(@job.shares())
  left_as.is_version_of(@job) and 0 <= gained <= max(@time_working(now), 0) and every other: Coop {
    other == host or left_as.kept_at(other) == @job.kept_at(other)
  }
}

// An eviction that adds no saved work adds one to the job's count, and any other clears it.
pub spec fn Run.is_counted_in(self, left_as: Job) -> Bool {
  has_gained = total(left_as.shares()) > total(@job.shares())
  left_as.fruitless_evictions == if has_gained { 0 } else { @job.fruitless_evictions + 1 }
}

// The job as it leaves this run, if its host evicts it now.
pub fn Run.evicted_job(self, host: Coop, now: Seconds) -> Job {
  require @started <= now
  claim @does_no_harm(result, host, now)
  claim total(result.shares()) == @work_saved(now)
  claim @is_counted_in(result)

  if @work_saved(now) == @job.saved() {
    return Job { ..@job, fruitless_evictions: @job.fruitless_evictions + 1 }
  }

  var progress = copy (@job.progress else panic("only a job that saves gains saved work")).value
  progress.keep(host, @work_done(now))
  Job { ..@job, progress: Frozen.of(progress), fruitless_evictions: 0 }
}

// A run that was cut short, and the job as it left. Only claims use this.
pub data Eviction { run: Run, at: Seconds, left_as: Job }

// How many times these evictions made this version of a job, less the times that they ended it.
pub spec fn net_copies(evictions: [Eviction], job: Job) -> Int {
  evictions.count(each => each.left_as == job) - evictions.count(each => each.run.job == job)
}

// Names an offer of machines, and the hold that backs it.
pub type Ticket = Int

pub data Hold { ticket: Ticket, slots: Size }

pub type Machines {
  pub readonly count: Size,
  pub readonly lending_limit: Size,
  pub readonly lets_finish: Seconds,  // A guest with no more than this left to run is nearly done.
  pub readonly own: List<Run> = [],
  pub readonly guests: List<Run> = [],
  pub readonly holds: List<Hold> = [],
  // The second for which the guests are sorted, with the next to be evicted last. This spares a
  // search for each one when many are evicted at once.
  ranked_at: Seconds? = none,
}
  // A machine does one thing at a time.
  claim @own.size + @guests.size + @holds.sum(hold => hold.slots) <= @count
  // Guests, along with those that were promised a machine, stay within the limit.
  claim @guests.size + @holds.sum(hold => hold.slots) <= @lending_limit
  claim if @ranked_at is some(now) { are_ranked(@guests, @lets_finish, now) }

spec fn are_ranked(guests: [Run], lets_finish: Seconds, now: Seconds) -> Bool {
  every later in 0..guests.size {
    every earlier in 0..later {
      guests[later].gives_way_before(guests[earlier], lets_finish, now)
    }
  }
}

pub fn Machines.new(count: Size, lending_limit: Size, lets_finish: Seconds = 0) -> Machines {
  Machines { count, lending_limit, lets_finish }
}

pub spec fn Machines.copies(self, job: Job) -> Int {
  @own.count(run => run.job == job) + @guests.count(run => run.job == job)
}

fn Machines.lent(self) -> Int { @guests.size + @holds.sum(hold => hold.slots) }

fn Machines.idle(self) -> Int { @count - @own.size - @lent() }

// How many more machines could be lent, without passing the limit or disturbing anything.
pub spec fn Machines.spare_spec(self) -> Int {
  min(@count - @own.size, @lending_limit) - @guests.size - @holds.sum(hold => hold.slots)
}

pub fn Machines.spare(self) -> Size {
  claim result == @spare_spec()

  min(@idle(), @lending_limit - @lent())
}

pub spec fn Machines.are_all_running(self) -> Bool { @own.size + @guests.size == @count }

// Guests and holds don't count, since they give way.
pub fn Machines.has_room_for_own(self) -> Bool { @own.size < @count }

// Takes an idle machine if there is one, or else a held one. The last resort is the machine of the
// guest that has the least work to lose, and of those the last to start. Returns that guest's run.
// Guests that are nearly done are passed over, unless there's no other: local work never waits.
pub fn Machines.start_own(edit self, take run: Run) -> Run? {
  require @has_room_for_own()
  claim @own == old @own + [old run]

  // A guest only leaves if there's no other way, and it's handed back and not dropped.
  claim (result is not none) == (old @own.size + old @guests.size == @count)
  claim if result is some(evicted) {
    is_permutation(old @guests, @guests + [evicted])
  } else {
    @guests == old @guests
  }

  // This is the whole rule for which guest goes. The two claims after it follow from it, and add
  // nothing about this function. They check `gives_way_before` itself: each names a harm without
  // using it, so a slip that it shared with `rank_guests` would still fail here.
  claim if result is some(evicted) {
    every guest in @guests {
      evicted.gives_way_before(guest, @lets_finish, old run.started)
    }
  }

  // A guest that's nearly done never loses its machine while one that isn't keeps its own.
  claim if result is some(evicted) and evicted.is_nearly_done_spec(@lets_finish, old run.started) {
    every guest in @guests { guest.is_nearly_done_spec(@lets_finish, old run.started) }
  }

  // Nobody loses extra work, except to spare a guest that's nearly done.
  claim if result is some(evicted) {
    every guest in @guests {
      evicted.is_cheaper_than(guest, old run.started)
        or guest.is_nearly_done_spec(@lets_finish, old run.started)
    }
  }

  var evicted: Run? = none
  if @idle() == 0 {
    if @holds.find_last_where(hold => hold.slots > 0) is some(at) {
      @holds[at].slots -= 1
    } else {
      @rank_guests(run.started)
      evicted = @guests.pop()
    }
  }

  @own.push(run)
  evicted
}

fn Machines.rank_guests(edit self, now: Seconds) {
  claim @ranked_at == now and is_permutation(@guests, old @guests)

  if @ranked_at == now { return }
  @guests.sort_by(run => {
    (not run.is_nearly_done(@lets_finish, now), -run.work_unsaved(now), run.order)
  })

  @ranked_at = now
}

pub fn Machines.start_guest(edit self, take run: Run) {
  proved require @spare_spec() > 0

  @guests.push(run)
  @ranked_at = none
}

// Holds every spare machine, and returns how many that is.
pub fn Machines.hold_spare(edit self, ticket: Ticket) -> Size {
  claim result == (old self).spare_spec() and @spare_spec() == 0

  slots = @spare()
  @holds.push(Hold { ticket, slots })
  slots
}

// Ends a hold, and returns how many of its machines local work has left.
pub fn Machines.release(edit self, ticket: Ticket) -> Size {
  claim @spare_spec() == (old self).spare_spec() + result

  at = @holds.find_where(hold => hold.ticket == ticket) else panic("an offer is answered once")
  @holds.remove(at).slots
}

// These are the runs whose time is up: our own and then the guests, in the order that they started.
pub spec fn Machines.are_ended(self, runs: [Run], now: Seconds) -> Bool {
  own = @own.filter(run => run.is_over(now))
  own.is_prefix_of(runs)
    and is_permutation(runs[own.size..], @guests.filter(run => run.is_over(now)))
    and every at in own.size + 1..runs.size { runs[at - 1].order <= runs[at].order }
}

// Removes and returns the runs that have ended.
pub fn Machines.finish(edit self, now: Seconds) -> List<Run> {
  claim (old self).are_ended(result, now)
  claim every job: Job {
    @copies(job) + result.count(run => run.job == job) == (old self).copies(job)
  }

  if @own.all(run => run.ends() > now) and @guests.all(run => run.ends() > now) { return [] }

  proof split_by_end(@own, now)
  proof split_by_end(@guests, now)
  ended = @own.filter(run => run.ends() <= now)
    + @guests.filter(run => run.ends() <= now).sorted_by(run => run.order)
  @own.retain(run => run.ends() > now)
  @guests.retain(run => run.ends() > now)
  prove @own == (old @own).filter(run => not run.is_over(now))
  prove @guests == (old @guests).filter(run => not run.is_over(now))
  prove is_permutation(
    ended,
    (old @own).filter(run => run.is_over(now)) + (old @guests).filter(run => run.is_over(now)),
  )
  ended
}

proof fn split_by_end(runs: [Run], now: Seconds) {
  claim every job: Job {
    runs.filter(run => run.is_over(now)).count(run => run.job == job)
        + runs.filter(run => not run.is_over(now)).count(run => run.job == job)
      == runs.count(run => run.job == job)
  }
}

pub fn Machines.next_end(self) -> Seconds? {
  var next = try (@own.first()?.ends() else @guests.first()?.ends())
  for run in @own { next = min(next, run.ends()) }
  for run in @guests { next = min(next, run.ends()) }
  next
}
