import ./network { Conditions }
import ./samples { Loss, crowded, lenient }
import ./scenario { Batch }

// Each job takes the machine that is free soonest, in the order of submission.
fn waits_alone(submissions: [Submission], machines: Size) -> List<Seconds> {
  var free_at = List.filled(machines, 0), waits = List<Seconds>()
  for submission in submissions {
    free_at.sort()
    start = max(free_at[0], submission.at)
    free_at[0] = start + submission.job.takes
    waits.push(start - submission.at)
  }

  waits.sorted()
}

test "with no pool, each cooperative is a plain queue" (seed: Int, loss: Loss) {
  scenario = crowded(seed, loss)
  for at, stats in run_alone(scenario).stats {
    expect stats.waits.sorted()
      == waits_alone(scenario.submissions(Coop(at)), scenario.members[at].machines)
  }
}

test "lending never delays the lender's own jobs" (seed: Int, loss: Loss) {
  var scenario = each(crowded(seed, loss), lenient(seed, loss))
  everyone_else = List.filled_by(scenario.members.size - 1, at => Coop(at + 1))
  for edit batch in scenario.members[0].batches { batch.excludes = everyone_else }
  expect run(scenario, _ => {}).stats[0].waits.sorted()
    == waits_alone(scenario.submissions(Coop(0)), scenario.members[0].machines)
}

fn member(name: Str, jobs: [(Seconds, Seconds)]) -> Member {
  batches = jobs.map(((at, takes)) => Batch { at, over: 0, count: 1, takes, excludes: [] })
  Member { name, machines: 1, lending_limit: 1, batches }
}

test "a guest's wait includes its travels and the work that it lost" {
  // The guest starts at B at 3, and loses its machine at 20. It starts at C at 25, and loses that
  // one at 50. It's home at 60, and starts at B again at 123, once B is free.
  members = [
    member("A", [(0, 500), (0, 40)]),
    member("B", [(20, 101)]),
    member("C", [(0, 10), (50, 500)]),
  ]
  network = Conditions { loss_percent: 0, repeat_percent: 0, min_delay: 1, max_delay: 1 }
  outcome = run(Scenario { seed: 1, network, members }, _ => {})
  expect outcome.stats == [
    JobStats { waits: [123, 0], sent_onward: 1, sent_home: 1, work_lost: 17 + 25 },
    JobStats { waits: [0] },
    JobStats { waits: [0, 0] },
  ]
  expect outcome.last_finish == 550
  expect outcome.ledgers[0].owed_to(Coop(1)) == 40 and outcome.ledgers[0].owed_to(Coop(2)) == 0
}

type HostCount = Int where 2 <= it <= 5
type Length = Int where 1 <= it <= 600

// The owner's machine is busy throughout, and its other jobs come when every host is idle.
test "hosts that are alike earn the same to within one job, wherever they're listed" (
  hosts: HostCount,
  position: u8,
  lengths: List<Length>,
) {
  var jobs: List<(Seconds, Seconds)> = [(0, 1000 * (lengths.size + 1))]
  for at, takes in lengths { jobs.push((1000 * at + 1, takes)) }

  owner = Int(position) % (hosts + 1)
  var members = List.filled_by(hosts, at => member("host {at}", []))
  members.insert(owner, member("owner", jobs))
  network = Conditions { loss_percent: 0, repeat_percent: 0, min_delay: 1, max_delay: 1 }
  var earned = run(Scenario { seed: 1, network, members }, _ => {}).ledgers
    .map(ledger => ledger.given_to(Coop(owner)))

  earned.remove(owner)
  earned.sort()
  expect earned.sum() == lengths.sum()
  expect earned[hosts - 1] - earned[0] <= (lengths.max() else 0)
}
