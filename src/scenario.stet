// Reads a scenario: the cooperatives, their jobs and the network between them.
import json { Json }
import random
import unicode
import ./jobs { Coop, Job, Seconds }
import ./network { Conditions, LossPercent, Percent }
import ./spans { Span }

// A run keeps every job in memory, at some 250 bytes each, so this many fit in 2 GB.
const max_jobs = 5_000_000

pub type MachineCount = Size where it >= 1, "must be at least 1"

pub data Scenario { seed: Int, network: Conditions, members: List<Member> }

pub data Member { name: Text, machines: MachineCount, lending_limit: Size, batches: List<Batch> }

// Jobs that are alike. Each is submitted at a random time from `at` to `at + over`.
pub data Batch { at: Seconds, over: Seconds, count: Size, takes: Seconds, excludes: List<Coop> }

pub data Submission { at: Seconds, job: Job }

pub data Invalid { message: Text }

// These types are the file's layout.
data ScenarioFile is Json {
  seed: Int = 1,
  network: NetworkEntry = NetworkEntry {},
  cooperatives: List<CoopEntry>,
} where not cooperatives.is_empty(), "needs at least one cooperative"

data NetworkEntry {
  loss_percent: LossPercent = 0,
  repeat_percent: Percent = 0,
  min_delay: Span = Span { seconds: 1 },
  max_delay: Span? = none,
}
  where min_delay.seconds >= 1, "min_delay must be at least 1s",
    (max_delay else min_delay).seconds >= min_delay.seconds, "max_delay is below min_delay"

data CoopEntry {
  name: Name,
  machines: MachineCount,
  lending_limit: Size,
  excludes: List<Text> = [],
  jobs: List<JobEntry> = [],
}

type Name = Text where is_name(it), "can't be blank or hold control characters"

data JobEntry {
  at: Span,
  takes: Span,
  count: Size = 1,
  over: Span = Span { seconds: 0 },
  excludes: List<Text> = [],
} where takes.seconds >= 1, "a job takes at least 1s"

fn is_name(text: Str) -> Bool {
  not unicode.trim(text).is_empty() and not text.chars.any(char => char.is_unsafe_to_print())
}

pub fn parse(source: [u8]) -> Scenario {
  // However its jobs are split among entries and cooperatives, a scenario is within the limit.
  claim if succeeds {
    result.members.sum(member => member.batches.sum(batch => batch.count)) <= 5_000_000
  }

  file = json.decode_strict<ScenarioFile>(source) catch e { fail Invalid { message: "{e}" } }

  var directory = Map<Text, Coop>()
  for at, entry in file.cooperatives {
    if directory.put(unicode.name_key(entry.name), Coop(at)) is not none {
      fail Invalid { message: "two cooperatives are named {entry.name}" }
    }
  }

  var members = List<Member>()
  for at, entry in file.cooperatives { members.push(read_member(entry, Coop(at), directory)) }
  job_count = members.sum(member => member.batches.sum(batch => i128(batch.count)))
  if job_count > max_jobs {
    fail Invalid { message: "a scenario can have at most {max_jobs.with_commas()} jobs in all" }
  }

  network = Conditions {
    loss_percent: file.network.loss_percent,
    repeat_percent: file.network.repeat_percent,
    min_delay: file.network.min_delay.seconds,
    max_delay: (file.network.max_delay else file.network.min_delay).seconds,
  }

  Scenario { seed: file.seed, network, members }
}

fn read_member(entry: CoopEntry, me: Coop, directory: Map<Text, Coop>) -> Member {
  // A misspelled exclusion would protect nothing, so it's refused.
  always_excluded = look_up_excluded(entry.excludes, entry.name, me, directory)
  batches = entry.jobs.map(jobs => {
    excluded = look_up_excluded(jobs.excludes, entry.name, me, directory)
    Batch {
      at: jobs.at.seconds,
      over: jobs.over.seconds,
      count: jobs.count,
      takes: jobs.takes.seconds,
      excludes: excluded.union(copy always_excluded).keys().sorted(),
    }
  })

  Member { name: entry.name, machines: entry.machines, lending_limit: entry.lending_limit, batches }
}

fn look_up_excluded(
  names: [Text],
  my_name: Str,
  me: Coop,
  directory: Map<Text, Coop>,
) -> Set<Coop> {
  var excluded = Set<Coop>()
  for name in names {
    coop = directory.get(unicode.name_key(name)) else fail Invalid {
      message: "{my_name} excludes {json.quote(name)}, which isn't a cooperative",
    }

    if coop == me { fail Invalid { message: "{my_name} excludes itself" } }
    excluded.add(coop)
  }

  excluded
}

// The network and each cooperative draw from their own streams, so that a change to one of them
// leaves the others' draws as they were.
pub fn Scenario.network_rng(self) -> random.Rng { random.stream(@seed, 0) }

fn Scenario.jobs_rng(self, owner: Coop) -> random.Rng { random.stream(@seed, 1 + Int(owner)) }

// Returns a cooperative's jobs, numbered from 1 in the order that they're submitted.
pub fn Scenario.submissions(self, owner: Coop) -> List<Submission> {
  var rng = @jobs_rng(owner), submissions = List<Submission>()
  for batch in @members[Int(owner)].batches {
    job = Job { owner, number: 0, takes: batch.takes, excludes: batch.excludes }
    for _ in 0..batch.count {
      submissions.push(Submission { at: batch.at + rng.between(0, batch.over), job })
    }
  }

  submissions.sort_by_int(submission => submission.at)
  for at in 0..submissions.size { submissions[at].job.number = at + 1 }
  submissions
}
