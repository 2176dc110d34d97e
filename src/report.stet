// The report that's printed at the end of a run.
import unicode
import ./basics { Coop, Seconds }
import ./ledger { Account, Tally }
import ./network { Traffic }
import ./scenario { Scenario }
import ./simulation { Outcome }
import ./spans { describe }

pub fn render(scenario: Scenario, pooled: Outcome, alone: Outcome) -> Text {
  names = scenario.members.map(member => member.name)
  job_count = pooled.stats.sum(stats => stats.waits.size)
  var sections: List<Text> = [
    "Finished {job_count.with_noun("job", "jobs")} in {describe(pooled.last_finish)}, with seed {scenario.seed}.\n",
    waits_section(names, pooled, alone),
    help_section(names, pooled),
  ]
  if scenario.mentions_saving { sections.push(saved_work_section(names, pooled)) }
  sections += [tallies_section(names, pooled), network_section(pooled)]
  sections.join("\n")
}

// The first `name_columns` are aligned left, and the figures right.
fn section(
  title: Str,
  take headings: List<Text>,
  rows: [List<Text>],
  name_columns: Int = 1,
) -> Text {
  alignments =
    List.filled_by(headings.size, at => if at < name_columns { unicode.Align.left } else { :right })
  var all_rows: List<List<Text>> = [headings]
  all_rows.extend(rows)
  "{title}\n{unicode.format_table(all_rows, alignments)}"
}

// Rounded to the nearest second.
fn mean(waits: [Seconds]) -> Seconds? {
  if waits.is_empty() { return none }
  total = waits.sum(wait => i128(wait))
  Int((total + waits.size / 2) / waits.size)
}

fn time_cell(seconds: Seconds?) -> Text { describe(seconds else return "-") }

fn waits_row(name: Str, pooled: [Seconds], alone: [Seconds]) -> List<Text> {
  [
    name,
    "{pooled.size}",
    time_cell(mean(pooled)),
    time_cell(mean(alone)),
    time_cell(pooled.max()),
    time_cell(alone.max()),
  ]
}

fn waits_section(names: [Text], pooled: Outcome, alone: Outcome) -> Text {
  section(
    "Waiting times, in the pool and if each had worked alone",
    ["Cooperative", "Jobs", "Mean", "Mean alone", "Longest", "Longest alone"],
    List.filled_by(
      names.size,
      at => waits_row(names[at], pooled.stats[at].waits, alone.stats[at].waits),
    ),
  )
}

fn balance_cell(given: Seconds, received: Seconds) -> Text {
  if given == received { return "even" }
  if given > received {
    "owed {describe(given - received)}"
  } else {
    "owes {describe(received - given)}"
  }
}

fn help_section(names: [Text], outcome: Outcome) -> Text {
  var rows = List<List<Text>>()
  for at, name in names {
    accounts = List.filled_by(names.size, partner => outcome.ledgers[at].account(Coop(partner)))
    given = accounts.sum(account => account.given.total)
    received = accounts.sum(account => account.received.total)
    stats = outcome.stats[at]
    rows.push([
      name,
      describe(given),
      describe(received),
      balance_cell(given, received),
      "{stats.sent_onward}",
      "{stats.sent_home}",
      describe(stats.work_lost),
    ])
  }

  section(
    "Help in machine time, and guest jobs that lost their machine, by owner",
    ["Cooperative", "Given", "Received", "Balance", "Sent onward", "Sent home", "Work lost"],
    rows,
  )
}

fn saved_work_section(names: [Text], outcome: Outcome) -> Text {
  var rows = List<List<Text>>()
  for at, stats in outcome.stats {
    rows.push([
      names[at],
      "{stats.resumed}",
      describe(stats.work_kept),
      describe(stats.time_resuming),
    ])
  }

  section("Saved work, by owner", ["Cooperative", "Resumed", "Work kept", "Time resuming"], rows)
}

fn tally_cell(tally: Tally) -> Text {
  "{describe(tally.total)} for {tally.jobs.size.with_noun("job", "jobs")}"
}

fn tallies_section(names: [Text], outcome: Outcome) -> Text {
  var rows = List<List<Text>>(), all_agree = true
  for host, host_name in names {
    for owner, owner_name in names {
      given = outcome.ledgers[host].account(Coop(owner)).given
      received = outcome.ledgers[owner].account(Coop(host)).received
      if given.jobs != received.jobs { all_agree = false }
      if given.jobs.is_empty() and received.jobs.is_empty() { continue }
      rows.push([host_name, owner_name, tally_cell(given), tally_cell(received)])
    }
  }

  if rows.is_empty() { return "No guest job finished, so the tallies are empty.\n" }
  section(
    if all_agree { "Private tallies, which all agree" } else { "Private tallies, which DISAGREE" },
    ["Host", "Owner", "Host's tally", "Owner's tally"],
    rows,
    name_columns: 2,
  )
}

fn traffic_row(kind: Str, traffic: Traffic) -> List<Text> {
  [kind, "{traffic.sent}", "{traffic.lost}", "{traffic.repeated}"]
}

fn network_section(outcome: Outcome) -> Text {
  section(
    "Network, counting retries",
    ["Packets", "Sent", "Lost", "Repeated"],
    [traffic_row("Receipts", outcome.receipts), traffic_row("Others", outcome.other_packets)],
  )
}
