// A scenario, which is the cooperatives, their jobs and the network between them, and how its seed
// draws the times at which the jobs are submitted. scenario_file.stet reads one.
import random
import unicode
import xxh
import ./basics { Coop, Seconds }
import ./jobs { Job }
import ./network { Conditions }
import ./progress { Progress, Saving }

pub const max_machines = 1 << 56  // the largest Size

// A `where` can't name a constant in its message. So this one borrows the JSON library's words for
// a number that fits no Int, and scenario_file.stet replaces both with the limit that was broken.
pub type MachineCount = Int where 1 <= it <= max_machines, "is out of range"

pub data Scenario {
  seed: Int,
  network: Conditions,
  members: List<Member>,
  mentions_saving: Bool = false,  // It has `saves_every` somewhere, even if that applies to no job.
}

pub data Member {
  name: Text,
  machines: MachineCount,
  lending_limit: Size,
  lets_finish: Seconds = 0,  // A guest here with no more than this left to run is nearly done.
  batches: List<Batch>,
}

// Jobs that are alike. Each is submitted at a random time from `at` to `at + over`.
pub data Batch {
  at: Seconds,
  over: Seconds,
  count: Size,
  takes: Seconds,
  excludes: List<Coop>,
  saving: Saving? = none,
}

pub spec fn Batch.describes(self, job: Job) -> Bool {
  job.takes == @takes and job.excludes == @excludes and job.saving() == @saving
}

pub data Submission { at: Seconds, job: Job }

// The network and each cooperative draw from their own streams, so that a change to one of them
// leaves the others' draws as they were.
pub fn Scenario.network_rng(self) -> random.Rng { random.stream(@seed, 0) }

// The name chooses the stream, so it doesn't matter who else is listed, or where. The index is
// never the network's, and is below 2^62, where streams begin to repeat.
fn jobs_rng(seed: Int, name: Str) -> random.Rng {
  random.stream(seed, 1 + Int(xxh.xxh64(unicode.name_key(name)) >> 3))
}

// How many of these batches' jobs have the same length, exclusions and way of saving as this one.
pub spec fn count_alike(batches: [Batch], job: Job) -> Int {
  batches.sum(batch => if batch.describes(job) { batch.count } else { 0 })
}

spec fn count_submitted(submissions: [Submission], job: Job) -> Int {
  submissions.count(
    each => each.job.takes == job.takes
      and each.job.excludes == job.excludes
      and each.job.saving() == job.saving()
  )
}

// These are the jobs that the member's batches ask for, with the same lengths, exclusions and
// saving.
pub spec fn Member.asks_for(self, submissions: [Submission], me: Coop) -> Bool {
  (every at, each in submissions { each.job.owner == me and each.job.number == at + 1 })
    and (every each in submissions { each.job.is_new() })
    and every job: Job {
      count_submitted(submissions, job) == count_alike(@batches, job)
    }
}

// Returns a cooperative's jobs, numbered from 1 in the order that they're submitted.
pub fn Scenario.submissions(self, owner: Coop) -> List<Submission> {
  require 0 <= Int(owner) < @members.size
  claim @members[Int(owner)].asks_for(result, owner)

  batches = @members[Int(owner)].batches
  var rng = jobs_rng(@seed, @members[Int(owner)].name), submissions = List<Submission>()
  for at, batch in batches {
    invariant every each in submissions { each.job.owner == owner and each.job.is_new() }
    invariant every job: Job {
      count_submitted(submissions, job) == count_alike(batches[..at], job)
    }

    batch.draw(owner, edit rng, edit submissions)
  }

  submissions.sort_by_int(submission => submission.at)
  for at in 0..submissions.size { submissions[at].job.number = at + 1 }

  submissions
}

fn Batch.draw(self, owner: Coop, edit rng: random.Rng, edit submissions: List<Submission>) {
  claim every job: Job {
    count_submitted(submissions, job)
      == count_submitted(old submissions, job) + count_alike([self], job)
  }

  progress = @saving.map(saving => Frozen.of(Progress.new(saving)))
  job = Job { owner, number: 0, takes: @takes, excludes: @excludes, progress }
  for done in 0..@count {
    invariant every other: Job {
      count_submitted(submissions, other)
        == count_submitted(old submissions, other)
          + count_alike([Batch { ..self, count: done }], other)
    }

    submissions.push(Submission { at: @at + rng.between(0, @over), job })
  }
}
