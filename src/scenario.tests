import ./scenario_file { parse, sample }

test "jobs are spread over their period, and numbered in order" {
  scenario = parse(sample)
  submissions = scenario.submissions(Coop(0))
  expect submissions[0] == Submission {
    at: 300,
    job: Job { owner: Coop(0), number: 1, takes: 90, excludes: [Coop(1), Coop(2)] },
  }

  expect submissions.size == 51 and submissions.map(each => each.at).is_sorted()
  for at, each in submissions[1..] {
    expect 86_400 <= each.at <= 90_000
    expect each.job == Job { owner: Coop(0), number: at + 2, takes: 1200, excludes: [Coop(2)] }
  }

  expect scenario.submissions(Coop(0)) == submissions
  expect Scenario { ..scenario, seed: 6 }.submissions(Coop(0)) != submissions
}

// Two cooperatives with the same 200 jobs, from time 10 on.
fn twins(over: Seconds) -> Scenario {
  batch = Batch { at: 10, over, count: 200, takes: 1, excludes: [] }
  member = Member { name: "twin", machines: 1, lending_limit: 1, batches: [batch] }
  Scenario { ..parse(sample), members: [member, Member { ..member, name: "other twin" }] }
}

test "a job can come in any second of its period, the first and last included" {
  expect Set.of(twins(3).submissions(Coop(0)).map(each => each.at)) == Set.of([10, 11, 12, 13])
}

test "the network and each cooperative draw different numbers" {
  scenario = twins(3600)
  expect scenario.submissions(Coop(0)).map(each => each.at)
    != scenario.submissions(Coop(1)).map(each => each.at)

  var faults = scenario.network_rng(), times = jobs_rng(scenario.seed, each("twin", "other twin"))
  expect faults.below(1_000_000) != times.below(1_000_000)
}

type Neighbor { is_before: Bool, job_count: u8 }

fn busy_entry(name: Str, job_count: Int) -> Text {
  jobs = `{"at": "1h", "over": "1w", "count": COUNT, "takes": "5m"}`.replace("COUNT", "{job_count}")
  "\{\"name\": \"{name}\", \"machines\": 1, \"lending_limit\": 1, \"jobs\": [{jobs}, {jobs}]}"
}

// When the jobs of a cooperative with this name are submitted, if it's listed among these others.
fn times_among(name: Str, neighbors: [Neighbor], seed: Int) -> List<Seconds> {
  var entries: List<Text> = [busy_entry(name, 20)], position = 0
  for at, neighbor in neighbors {
    entry = busy_entry("neighbor {at}", neighbor.job_count)
    entries.insert(if neighbor.is_before { 0 } else { entries.size }, entry)
    if neighbor.is_before { position += 1 }
  }

  scenario = parse("\{\"seed\": {seed}, \"cooperatives\": [{entries.join(",")}]}")
  scenario.submissions(Coop(position)).map(each => each.at)
}

test "a cooperative's jobs come at the same times, whoever else is listed and wherever" (
  seed: Int,
  neighbors: List<Neighbor>,
) {
  expect times_among("Ñandú", neighbors, seed) == times_among("Ñandú", [], seed)
}

test "a name draws the same times however it's spelled, and another name draws others" (seed: Int) {
  times = times_among("Ñandú", [], seed)
  for same in ["ñANDÚ", " Ñandú ", "N\u{303}andu\u{301}"] {
    expect times_among(same, [], seed) == times
  }

  // Of 40 times in a week, hardly any should coincide.
  for other in ["Nandu", "Ñandú 2", "úÑand"] {
    expect times_among(other, [], seed).count(time => times.has(time)) < 5
  }
}
