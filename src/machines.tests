import ./jobs { Coop }

fn run_of(owner: Int, number: Int, started: Seconds = 0) -> Run {
  Run { job: Job { owner: Coop(owner), number, takes: 100 }, started }
}

test "local work takes an idle machine, then a held one, then the newest guest's" {
  var machines = Machines.new(4, 3)
  machines.start_guest(run_of(1, 1))
  machines.start_guest(run_of(1, 2, started: 5))
  expect machines.hold_spare(9) == 1

  expect machines.start_own(run_of(0, 1)) is none
  expect machines.holds == [Hold { ticket: 9, slots: 1 }]
  expect machines.start_own(run_of(0, 2)) is none
  expect machines.release(9) == 0
  expect machines.start_own(run_of(0, 3)) == run_of(1, 2, started: 5)
  expect machines.start_own(run_of(0, 4)) == run_of(1, 1)
  expect not machines.has_room_for_own()
}

test "spare machines are the idle ones, up to the limit" {
  expect Machines.new(4, 0).spare() == 0
  expect Machines.new(4, 9).spare() == 4

  var machines = Machines.new(4, 3)
  expect machines.spare() == 3
  for number in 1..=2 { _ = machines.start_own(run_of(0, number)) }
  expect machines.spare() == 2
}

test "a run ends when its job's time is up" {
  var machines = Machines.new(2, 1)
  _ = machines.start_own(run_of(0, 1, started: 10))
  machines.start_guest(run_of(1, 1))
  expect machines.next_end() == 100
  expect machines.finish(99).is_empty()
  expect machines.finish(100) == [run_of(1, 1)]
  expect machines.finish(110) == [run_of(0, 1, started: 10)]
  expect machines.next_end() is none
}
