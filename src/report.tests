import ./ledger { Ledger, Receipt }

expect mean([]) is none
expect mean([1, 1, 2]) == 1 and mean([1, 2]) == 2
expect mean([Int.max_value(), Int.max_value()]) == Int.max_value()

test "tallies that differ are reported" {
  var host = Ledger.new()
  host.book_given(Coop(1), Receipt { job: 1, seconds: 60 })
  outcome = Outcome {
    stats: [],
    ledgers: [host, Ledger.new()],
    last_finish: 60,
    receipts: Traffic {},
    other_packets: Traffic {},
  }

  expect tallies_section(["A", "B"], outcome) == """
    Private tallies, which DISAGREE
    Host  Owner  Host's tally  Owner's tally
    A     B      1m for 1 job  0s for 0 jobs

    """
}
