// Reads a scenario from JSON, or says why it's refused.
import json { Json }
import unicode
import ./basics { Coop }
import ./network { Conditions, LossPercent, Percent }
import ./progress { Saving }
import ./scenario { Batch, MachineCount, Member, Scenario, max_machines }
import ./spans { Span, range_from }

// A run keeps every job in memory, at some 250 bytes each, so this many fit in 2 GB.
const max_jobs = 5_000_000

pub data Invalid { message: Text }

// Every time in the file is a Span, which may be 0s. These fields need at least 1s. They can't
// share one `where` for that, since their refusals differ: `saves_every` is refused as a field, and
// the others in their entry's name, once all of its fields have been read.
const nonzero_times: [Str; _] = ["saves_every", "takes", "min_delay", "max_delay"]

// These types are the file's layout.
data ScenarioFile is Json {
  seed: Int = 1,
  network: NetworkEntry = NetworkEntry {},
  cooperatives: List<CoopEntry>,
} where not cooperatives.is_empty(), "needs at least one cooperative"

data NetworkEntry {
  loss_percent: LossPercent = 0,
  repeat_percent: Percent = 0,
  min_delay: Span = Span { seconds: 1 },
  max_delay: Span? = none,
}
  where min_delay.seconds >= 1, "min_delay must be at least 1s",
    (max_delay else min_delay).seconds >= min_delay.seconds, "max_delay is below min_delay"

data CoopEntry {
  name: Name,
  machines: MachineCount,
  lending_limit: Size,
  lets_finish: Span? = none,
  excludes: List<Text> = [],
  saves_every: SaveInterval? = none,
  resume_takes: Span? = none,
  jobs: List<JobEntry> = [],
}

type SaveInterval = Span where it.seconds >= 1, "must be at least 1s"

type Name = Text where is_name(it), "can't be blank or hold control characters"

data JobEntry {
  at: Span,
  takes: Span,
  count: Size = 1,
  over: Span = Span { seconds: 0 },
  excludes: List<Text> = [],
  saves_every: SaveInterval? = none,
  resume_takes: Span? = none,
} where takes.seconds >= 1, "a job takes at least 1s"

fn is_name(text: Str) -> Bool {
  not unicode.trim(text).is_empty() and not text.chars.any(char => char.is_unsafe_to_print())
}

spec fn is_member_as_written(member: Member, entry: CoopEntry, all: [CoopEntry]) -> Bool {
  (member.name, member.machines, member.lending_limit)
      == (entry.name, entry.machines, entry.lending_limit)
    and member.lets_finish == (entry.lets_finish?.seconds else 0)
    and member.batches.size == entry.jobs.size
    and every at, batch in member.batches { is_batch_as_written(batch, entry.jobs[at], entry, all) }
}

// A batch excludes just the cooperatives that its own entry or its owner's names.
spec fn is_batch_as_written(
  batch: Batch,
  jobs: JobEntry,
  owner: CoopEntry,
  all: [CoopEntry],
) -> Bool {
  (batch.at, batch.over, batch.count, batch.takes)
      == (jobs.at.seconds, jobs.over.seconds, jobs.count, jobs.takes.seconds)
    and saves_as_written(batch.saving, jobs, owner)
    and every coop, other in all {
      batch.excludes.has(Coop(coop))
        == (is_named(other, owner.excludes) or is_named(other, jobs.excludes))
    }
}

// Each of the two times is the entry's own, or else its owner's.
spec fn saves_as_written(saving: Saving?, jobs: JobEntry, owner: CoopEntry) -> Bool {
  saving?.saves_every == (jobs.saves_every?.seconds else owner.saves_every?.seconds)
    and if saving is some(given) {
      given.resume_takes == (jobs.resume_takes?.seconds else owner.resume_takes?.seconds else 0)
    }
}

spec fn is_named(entry: CoopEntry, names: [Text]) -> Bool {
  names.any(name => unicode.name_key(name) == unicode.name_key(entry.name))
}

spec fn is_directory_of(directory: Map<Text, Coop>, all: [CoopEntry]) -> Bool {
  (every at, entry in all { directory.get(unicode.name_key(entry.name)) == Coop(at) })
    and every key, coop in directory {
      all.get(Int(coop)) is some(entry) and unicode.name_key(entry.name) == key
    }
}

pub fn parse(source: [u8]) -> Scenario {
  // However its jobs are split among entries and cooperatives, a scenario is within the limit.
  claim if succeeds {
    result.members.sum(member => member.batches.sum(batch => batch.count)) <= 5_000_000
  }

  // Each cooperative has the machines, lending terms, jobs and exclusions that the file gives it.
  claim if succeeds {
    json.decode_strict<ScenarioFile>(source) returns written
      and result.members.size == written.cooperatives.size
      and every at, entry in written.cooperatives {
        is_member_as_written(result.members[at], entry, written.cooperatives)
      }
  }

  file = json.decode_strict<ScenarioFile>(source) catch e { fail explain(e, source) }

  var directory = Map<Text, Coop>()
  for at, entry in file.cooperatives {
    invariant is_directory_of(directory, file.cooperatives[..at])

    if directory.put(unicode.name_key(entry.name), Coop(at)) is not none {
      fail Invalid { message: "two cooperatives are named {entry.name}" }
    }
  }

  var members = List<Member>()
  for at, entry in file.cooperatives {
    invariant members.size == at
    invariant every done, member in members {
      is_member_as_written(member, file.cooperatives[done], file.cooperatives)
    }

    members.push(read_member(entry, Coop(at), directory))
  }

  job_count = members.sum(member => member.batches.sum(batch => i128(batch.count)))
  if job_count > max_jobs {
    fail Invalid { message: "a scenario can have at most {max_jobs.with_commas()} jobs in all" }
  }

  network = Conditions {
    loss_percent: file.network.loss_percent,
    repeat_percent: file.network.repeat_percent,
    min_delay: file.network.min_delay.seconds,
    max_delay: (file.network.max_delay else file.network.min_delay).seconds,
  }

  mentions_saving = file.cooperatives.any(entry => {
    entry.saves_every is not none or entry.jobs.any(jobs => jobs.saves_every is not none)
  })

  Scenario { seed: file.seed, network, members, mentions_saving }
}

fn explain(error: json.Error, source: [u8]) -> Invalid {
  reason = reworded(error, source) else return Invalid { message: "{error}" }
  Invalid { message: "{json.quote(error.path)}: {reason}" }
}

// The two refusals in which a type's own words wouldn't give the field's range.
fn reworded(error: json.Error, source: [u8]) -> Text? {
  field = try error.path.cut_last('.').1
  if field == "machines" and error.reason == "is out of range" {
    is_too_few = source[try error.offset] is '-' | '0'  // JSON has no leading zeros.
    return if is_too_few { "must be at least 1" } else { "must be at most {max_machines}" }
  }

  if nonzero_times.has(field) and error.reason == range_from(0) { return range_from(1) }
  none
}

fn read_member(entry: CoopEntry, me: Coop, directory: Map<Text, Coop>) -> Member {
  claim every all: List<CoopEntry> {
    if succeeds and is_directory_of(directory, all) { is_member_as_written(result, entry, all) }
  }

  // A misspelled exclusion would protect nothing, so it's refused.
  always_excluded = look_up_excluded(entry.excludes, entry.name, me, directory)
  var batches = List<Batch>()
  for at, jobs in entry.jobs {
    invariant batches.size == at
    invariant every all: List<CoopEntry> {
      if is_directory_of(directory, all) {
        every done, batch in batches { is_batch_as_written(batch, entry.jobs[done], entry, all) }
      }
    }

    excluded = look_up_excluded(jobs.excludes, entry.name, me, directory)
    batches.push(read_batch(jobs, excluded, always_excluded, read_saving(jobs, entry)))
  }

  Member {
    name: entry.name,
    machines: entry.machines,
    lending_limit: entry.lending_limit,
    lets_finish: entry.lets_finish?.seconds else 0,
    batches,
  }
}

fn read_saving(jobs: JobEntry, owner: CoopEntry) -> Saving? {
  saves_every = try (jobs.saves_every else owner.saves_every)
  resume_takes = jobs.resume_takes else owner.resume_takes
  Saving { saves_every: saves_every.seconds, resume_takes: resume_takes?.seconds else 0 }
}

fn read_batch(
  jobs: JobEntry,
  excluded: Set<Coop>,
  always_excluded: Set<Coop>,
  saving: Saving?,
) -> Batch {
  claim every coop: Coop {
    result.excludes.has(coop) == (excluded.has(coop) or always_excluded.has(coop))
  }

  Batch {
    at: jobs.at.seconds,
    over: jobs.over.seconds,
    count: jobs.count,
    takes: jobs.takes.seconds,
    excludes: excluded.union(always_excluded).keys().sorted(),
    saving,
  }
}

fn look_up_excluded(
  names: [Text],
  my_name: Str,
  me: Coop,
  directory: Map<Text, Coop>,
) -> Set<Coop> {
  claim every all: List<CoopEntry> {
    if succeeds and is_directory_of(directory, all) {
      every coop, other in all { result.has(Coop(coop)) == is_named(other, names) }
    }
  }

  var excluded = Set<Coop>()
  for name in names {
    coop = directory.get(unicode.name_key(name)) else fail Invalid {
      message: "{my_name} excludes {json.quote(name)}, which isn't a cooperative",
    }

    if coop == me { fail Invalid { message: "{my_name} excludes itself" } }
    excluded.add(coop)
  }

  excluded
}
