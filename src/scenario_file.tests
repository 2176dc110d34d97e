pub const sample = """
  \{"seed": 5,
   "network": \{"loss_percent": 10, "repeat_percent": 20, "min_delay": "2s", "max_delay": "1m"},
   "cooperatives": [
    \{"name": "Ñandú", "machines": 2, "lending_limit": 1, "excludes": ["Yerba"], "jobs": [
      \{"at": "1d", "over": "1h", "count": 50, "takes": "20m"},
      \{"at": "5m", "takes": "90s", "excludes": ["ceibo", "Yerba"]}]},
    \{"name": "Ceibo", "machines": 3, "lending_limit": 0},
    \{"name": "Yerba", "machines": 1, "lending_limit": 1}]}
  """

fn problem_with(before: Str, after: Str) -> Text {
  _ = parse(sample.replace(before, after)) catch e { return e.message }
  "none"
}

test "a scenario is read, and a job has its own exclusions and its cooperative's" {
  scenario = parse(sample)
  expect scenario.seed == 5
  expect scenario.network
    == Conditions { loss_percent: 10, repeat_percent: 20, min_delay: 2, max_delay: 60 }
  expect scenario.members.map(member => (member.machines, member.lending_limit))
    == [(2, 1), (3, 0), (1, 1)]
  expect scenario.members[0].batches == [
    Batch { at: 86_400, over: 3600, count: 50, takes: 1200, excludes: [Coop(2)] },
    Batch { at: 300, over: 0, count: 1, takes: 90, excludes: [Coop(1), Coop(2)] },
  ]
}

test "the network is sound unless the scenario says otherwise" {
  expect parse(`{"cooperatives": [{"name": "A", "machines": 1, "lending_limit": 0}]}`).network
    == Conditions { loss_percent: 0, repeat_percent: 0, min_delay: 1, max_delay: 1 }
}

test "max_delay is min_delay unless it's given" {
  expect parse(sample.replace(`, "max_delay": "1m"`, "")).network.max_delay == 2
}

test "a mistake in a scenario is named" {
  expect problem_with(`["Yerba"]`, `["Yerva"]`)
    == `Ñandú excludes "Yerva", which isn't a cooperative`
  expect problem_with(`"ceibo"`, `"ÑANDÚ"`) == "Ñandú excludes itself"
  expect problem_with(`"Ceibo"`, `"yerba"`) == "two cooperatives are named Yerba"
  expect problem_with(`"excludes": ["Yerba"]`, `"exclude": ["Yerba"]`).contains("exclude")
  expect problem_with(`"Ceibo"`, `" "`).contains("can't be blank")
  expect problem_with(`"Ceibo"`, `"Cei\nbo"`).contains("control characters")
  expect problem_with(`"machines": 3`, `"machines": 0`).contains("cooperatives[1].machines")
  expect problem_with(`"lending_limit": 0`, `"lending_limit": -1`).contains("lending_limit")
  expect problem_with(`"90s"`, `"0s"`).contains("a job takes at least 1s")
  expect problem_with(`"90s"`, `"soon"`).contains("as in 90s")
  expect problem_with(`"loss_percent": 10`, `"loss_percent": 100`).contains("0 to 99")
  expect problem_with(`"2s"`, `"0s"`).contains("min_delay must be at least 1s")
  expect problem_with(`"2s"`, `"2m"`).contains("max_delay is below min_delay")
  expect problem_with(sample, `{"cooperatives": []}`).contains("at least one cooperative")
}

fn problem_with_machines(number: Str) -> Text {
  problem_with(`"machines": 3`, "\"machines\": {number}")
}

const too_few = `"cooperatives[1].machines": must be at least 1`
const too_large = `"cooperatives[1].machines": must be at most 72057594037927936`

test "machines is allowed from 1 to 2^56, and otherwise told the limit that it broke" (
  drawn: i128,
) {
  number = each(drawn, -1, 0, 1, 1 << 56, (1 << 56) + 1, (1 << 63) - 1, 1 << 63, -(1 << 63) - 1)
  expect problem_with_machines("{number}")
    == if number < 1 { too_few } else if number > 1 << 56 { too_large } else { "none" }
}

test "so is a number of machines with any number of digits" (more_digits: u8) {
  huge = "9".repeat(17 + Int(more_digits))
  expect problem_with_machines(huge) == too_large and problem_with_machines("-{huge}") == too_few
}

// The first word in the message that begins with a digit.
fn lowest_named(message: Str) -> Text {
  reason = message.cut_text(": ").1 else panic("a refusal names its field")
  word = reason.words().first_where(word => word[0].is_digit()) else panic("it gives a range")
  word.trim_suffix(",")
}

test "a field accepts the lowest value that its refusal names" {
  fields = """
    \{"network": \{"loss_percent": 7, "repeat_percent": 7, "min_delay": "1s", "max_delay": "7s"},
     "cooperatives": [\{"name": "A", "machines": 7, "lending_limit": 7, "lets_finish": "7s",
      "saves_every": "7s", "resume_takes": "7s", "jobs": [\{"at": "7s", "over": "7s", "count": 7,
        "takes": "7s", "saves_every": "7s", "resume_takes": "7s"}]}]}
    """

  at = each(List.filled_by(fields.size, index => index).filter(index => fields[index].is_digit()))
  _ = parse("{fields[..at]}-{fields[at..]}") catch e {
    lowest = lowest_named(e.message).trim_suffix("s")
    expect parse("{fields[..at]}{lowest}{fields[at + 1..]}") succeeds
    return
  }

  panic("no field may be negative")
}

test "each time that needs at least 1s refuses 0s in its own words" {
  expect problem_with(`"90s"`, `"0s"`) == `"cooperatives[0].jobs[1]": a job takes at least 1s`
  expect problem_with(`"2s"`, `"0s"`) == `"network": min_delay must be at least 1s`
  expect problem_with(`"1m"`, `"0s"`) == `"network": max_delay is below min_delay`
  expect problem_with(`"Ceibo"`, `"Ceibo", "saves_every": "0s"`)
    == `"cooperatives[1].saves_every": must be at least 1s`
  expect problem_with(`"90s"`, `"90s", "saves_every": "0s"`)
    == `"cooperatives[0].jobs[1].saves_every": must be at least 1s`
}

test "a mistake in any field of an entry is named before a takes or a min_delay of 0s" {
  expect problem_with(`"90s"`, `"0s", "count": -1`).contains("jobs[1].count")
  expect problem_with(`"2s", "max_delay": "1m"`, `"0s", "max_delay": "soon"`)
    .contains("network.max_delay")
}

test "a time that can't be read is refused with its own field's range" {
  (before, after, path, lowest) = each(
    (`"2s"`, `"soon"`, "network.min_delay", "1s"),
    (`"1m"`, `"soon"`, "network.max_delay", "1s"),
    (`"90s"`, `"soon"`, "cooperatives[0].jobs[1].takes", "1s"),
    (`"Ceibo"`, `"Ceibo", "saves_every": "soon"`, "cooperatives[1].saves_every", "1s"),
    (`"Ceibo"`, `"Ceibo", "resume_takes": "soon"`, "cooperatives[1].resume_takes", "0s"),
    (`"5m"`, `"soon"`, "cooperatives[0].jobs[1].at", "0s"),
  )
  expect problem_with(before, after)
    == "\"{path}\": must be whole seconds from {lowest} to 100y, written as in 90s, 1h30m or 2w"
}

// A cooperative with one job. Each argument is some more fields, with a comma after each.
fn one_job(of_owner: Str, of_job: Str) -> Scenario {
  job = "\{{of_job} \"at\": \"0s\", \"takes\": \"1h\"}"
  owner = "\{{of_owner} \"name\": \"A\", \"machines\": 1, \"lending_limit\": 0, \"jobs\": [{job}]}"
  parse("\{\"cooperatives\": [{owner}]}")
}

fn saving_with(of_owner: Str, of_job: Str) -> Saving? {
  one_job(of_owner, of_job).submissions(Coop(0))[0].job.saving()
}

test "a job takes each time for saving from its own entry, or else from its cooperative" {
  both = `"saves_every": "1m", "resume_takes": "5s",`
  expect saving_with("", "") is none and saving_with(`"resume_takes": "5s",`, "") is none
  expect saving_with("", `"saves_every": "1s",`) == Saving { saves_every: 1, resume_takes: 0 }
  expect saving_with(both, "") == Saving { saves_every: 60, resume_takes: 5 }
  expect saving_with(both, `"saves_every": null,`) == Saving { saves_every: 60, resume_takes: 5 }
  expect saving_with(both, `"saves_every": "9s",`) == Saving { saves_every: 9, resume_takes: 5 }
  expect saving_with(both, `"resume_takes": "0s",`) == Saving { saves_every: 60, resume_takes: 0 }
}

test "saves_every is noticed anywhere, even where it applies to no job" {
  expect parse(sample.replace(`"Ceibo"`, `"Ceibo", "saves_every": "1m"`)).mentions_saving
  expect one_job("", `"saves_every": "1m", "count": 0,`).mentions_saving
  expect not one_job(`"resume_takes": "5s",`, `"resume_takes": "5s",`).mentions_saving
}

test "a bad time for saving is refused by name, even where it applies to no job" {
  (field, value) = each(
    ("saves_every", `"0s"`),
    ("saves_every", `"1.5s"`),
    ("saves_every", "60"),
    ("resume_takes", `"-1s"`),
    ("resume_takes", `"101y"`),
  )
  (beside, path) = each((`"Ceibo"`, "cooperatives[1]"), (`"90s"`, "cooperatives[0].jobs[1]"))
  expect problem_with(beside, "{beside}, \"{field}\": {value}").contains("{path}.{field}")
}

test "lets_finish is each cooperative's own, and 0s unless it's given" {
  (value, seconds) = each((`"1h30m"`, 5400), (`"0s"`, 0), ("null", 0))
  members = parse(sample.replace(`"Ceibo"`, "\"Ceibo\", \"lets_finish\": {value}")).members
  expect members.map(member => member.lets_finish) == [0, seconds, 0]
}

test "a bad lets_finish is refused by name" {
  value = each(`"soon"`, `""`, `"-1s"`, `"1.5s"`, `"101y"`, "60")
  expect problem_with(`"Ceibo"`, "\"Ceibo\", \"lets_finish\": {value}")
    .contains("cooperatives[1].lets_finish")
}

test "an entry in jobs can't give lets_finish" {
  expect problem_with(`"90s"`, `"90s", "lets_finish": "5m"`)
    == `"cooperatives[0].jobs[1]": line 6: the name at column 34 isn't allowed here`
}

test "the limit on jobs counts every entry of every cooperative" {
  too_many = "a scenario can have at most 5,000,000 jobs in all"
  expect problem_with(`"count": 50`, `"count": 4999999`) == "none"
  expect problem_with(`"count": 50`, `"count": 5000000`) == too_many
  expect problem_with(`"Ceibo"`, `"Ceibo", "jobs": [{"at": "0s", "takes": "1s", "count": 4999950}]`)
    == too_many

  // These add up to 2^64, which is too large for an Int.
  huge = List.filled(256, Text(`{"at": "0s", "takes": "1s", "count": 72057594037927936}`))
  expect problem_with(`"Ceibo"`, "\"Ceibo\", \"jobs\": [{huge.join(",")}]") == too_many
}

test "a damaged scenario is read or refused, and never panics" (position: u16, new_byte: u8?) {
  var source = copy sample.bytes
  at = Int(position) % source.size
  if new_byte is some(byte) { source[at] = byte } else { source.truncate(at) }
  _ = parse(source) catch e {
    expect not e.message.is_empty()
    return
  }
}
