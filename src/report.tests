import ./ledger { Ledger, Receipt }
import ./simulation { JobStats }

expect mean([]) is none
expect mean([1, 1, 2]) == 1 and mean([1, 2]) == 2
expect mean([Int.max_value(), Int.max_value()]) == Int.max_value()

fn outcome_with(take ledgers: List<Ledger>) -> Outcome {
  Outcome {
    stats: List.filled(ledgers.size, JobStats {}),
    ledgers,
    last_finish: 60,
    receipts: Traffic {},
    other_packets: Traffic {},
  }
}

test "tallies that differ are reported" {
  var host = Ledger.new()
  host.book_given(Coop(1), Receipt { job: 1, seconds: 60 })
  outcome = outcome_with([host, Ledger.new()])
  expect tallies_section(["A", "B"], outcome) == """
    Private tallies, which DISAGREE
    Host  Owner  Host's tally  Owner's tally
    A     B      1m for 1 job  0s for 0 jobs

    """
}

// Each favor is a host, an owner and a time, and both sides book it.
fn ledgers_after(favors: [(Int, Int, Seconds)]) -> List<Ledger> {
  var ledgers = List.filled(3, Ledger.new())
  for job, (host, owner, seconds) in favors {
    ledgers[host].book_given(Coop(owner), Receipt { job, seconds })
    ledgers[owner].book_received(Coop(host), Receipt { job, seconds })
  }

  ledgers
}

test "one pair's equal totals for different jobs are a disagreement, though the rest agree" {
  var ledgers = ledgers_after([(0, 1, 5), (2, 1, 5)])
  ledgers[1].book_given(Coop(0), Receipt { job: 7, seconds: 60 })
  ledgers[0].book_received(Coop(1), Receipt { job: 8, seconds: 60 })
  expect tallies_section(["A", "B", "C"], outcome_with(ledgers)).contains("DISAGREE")
}

test "a charge that the host knows nothing of is shown" {
  var owner = Ledger.new()
  owner.book_received(Coop(0), Receipt { job: 1, seconds: 60 })
  expect tallies_section(["A", "B"], outcome_with([Ledger.new(), owner])) == """
    Private tallies, which DISAGREE
    Host  Owner   Host's tally  Owner's tally
    A     B      0s for 0 jobs   1m for 1 job

    """
}

test "help is added up over all partners, and the balance is the difference" {
  ledgers = ledgers_after([(0, 1, 1), (0, 2, 2), (1, 0, 4), (1, 2, 8), (2, 0, 16), (2, 1, 32)])
  expect help_section(["A", "B", "C"], outcome_with(ledgers)) == """
    Help in machine time, and guest jobs that lost their machine, by owner
    Cooperative  Given  Received   Balance  Sent onward  Sent home  Work lost
    A               3s       20s  owes 17s            0          0         0s
    B              12s       33s  owes 21s            0          0         0s
    C              48s       10s  owed 38s            0          0         0s

    """
}
