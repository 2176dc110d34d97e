import ./progress { Progress, Saving }

fn run_of(owner: Int, number: Int, started: Seconds = 0) -> Run {
  Run { job: Job { owner: Coop(owner), number, takes: 100 }, started, order: number }
}

test "local work takes an idle machine, then a held one, then the newest guest's" {
  var machines = Machines.new(4, 3)
  machines.start_guest(run_of(1, 1))
  machines.start_guest(run_of(1, 2, started: 5))
  expect machines.hold_spare(9) == 1

  expect machines.start_own(run_of(0, 1)) is none
  expect machines.holds == [Hold { ticket: 9, slots: 1 }]
  expect machines.start_own(run_of(0, 2)) is none
  expect machines.release(9) == 0
  expect machines.start_own(run_of(0, 3)) == run_of(1, 2, started: 5)
  expect machines.start_own(run_of(0, 4)) == run_of(1, 1)
  expect not machines.has_room_for_own()
}

test "spare machines are the idle ones, up to the limit" {
  expect Machines.new(4, 0).spare() == 0
  expect Machines.new(4, 9).spare() == 4

  var machines = Machines.new(4, 3)
  expect machines.spare() == 3
  for number in 1..=2 { _ = machines.start_own(run_of(0, number)) }
  expect machines.spare() == 2
}

test "a run ends when its job's time is up" {
  var machines = Machines.new(2, 1)
  _ = machines.start_own(run_of(0, 1, started: 10))
  machines.start_guest(run_of(1, 1))
  expect machines.next_end() == 100
  expect machines.finish(99).is_empty()
  expect machines.finish(100) == [run_of(1, 1)]
  expect machines.finish(110) == [run_of(0, 1, started: 10)]
  expect machines.next_end() is none
}

fn saving_job(number: Int, saves_every: Seconds, resume_takes: Seconds = 0) -> Job {
  progress = Frozen.of(Progress.new(Saving { saves_every, resume_takes }))
  Job { owner: Coop(1), number, takes: 100, progress }
}

test "a run with saved work resumes first, and that time is neither saved nor lost" {
  first = Run { job: saving_job(1, 10, resume_takes: 7), started: 0, order: 1 }
  expect first.ends() == 100 and first.time_resuming(25) == 0 and first.work_unsaved(25) == 5

  second = Run { job: first.evicted_job(Coop(0), 25), started: 1000, order: 2 }
  expect second.ends() == 1087
  (now, resuming, saved, unsaved) =
    each((1000, 0, 20, 0), (1006, 6, 20, 0), (1016, 7, 20, 9), (1017, 7, 30, 0))
  expect second.time_resuming(now) == resuming and second.work_unsaved(now) == unsaved
  expect second.evicted_job(Coop(0), now).saved() == saved
}

// A guest on each machine, started at 0 in the order given.
fn full_of_guests(saving_every: [Seconds]) -> Machines {
  var machines = Machines.new(saving_every.size, saving_every.size)
  for order, seconds in saving_every {
    machines.start_guest(Run { job: saving_job(order, seconds), started: 0, order })
  }

  machines
}

test "local work evicts the guest with the least to lose in that second, and of those the newest" {
  var machines = full_of_guests([10, 4, 5, 7, 99])
  for (now, order) in [(8, 1), (10, 2), (10, 0), (14, 3), (14, 4)] {
    expect machines.start_own(run_of(0, 9, started: now))?.order == order
  }
}

test "guests that end together finish in the order that they started, even after an eviction" {
  var machines = full_of_guests([7, 4, 5, 99])
  expect machines.start_own(run_of(0, 9, started: 8))?.order == 1
  expect machines.finish(100).map(run => run.order) == [0, 2, 3]
}

// A guest on each machine, given by when it starts and how long it takes. None of them saves.
fn lenient_host(lets_finish: Seconds, guests: [(Seconds, Seconds)]) -> Machines {
  var machines = Machines.new(guests.size, guests.size, lets_finish)
  for order, (started, takes) in guests {
    machines.start_guest(Run { job: Job { owner: Coop(1), number: order, takes }, started, order })
  }

  machines
}

test "a guest is passed over from the second that it has just lets_finish to go" {
  var machines = lenient_host(10, [(0, 999), (20, 30)])
  (now, order) = each((39, 1), (40, 0), (49, 0))
  expect machines.start_own(run_of(0, 9, started: now))?.order == order
}

test "nearly done guests go last, and then by the least to lose and the newest" {
  var machines = lenient_host(10, [(0, 999), (1, 49), (2, 40), (2, 43), (3, 999)])
  for order in [4, 0, 3, 2, 1] {
    expect machines.start_own(run_of(0, 9, started: 40))?.order == order
  }
}

test "a guest that becomes nearly done between two evictions is passed over by the second" {
  var machines = lenient_host(10, [(0, 999), (20, 30), (30, 999)])
  expect machines.start_own(run_of(0, 8, started: 39))?.order == 2
  expect machines.start_own(run_of(0, 9, started: 40))?.order == 0
}

test "local work takes an idle machine and a held one before a nearly done guest's" {
  var machines = Machines.new(3, 2, lets_finish: 100)
  machines.start_guest(run_of(1, 1))
  expect machines.hold_spare(9) == 1

  expect machines.start_own(run_of(0, 1)) is none
  expect machines.holds == [Hold { ticket: 9, slots: 1 }]
  expect machines.start_own(run_of(0, 2)) is none
  expect machines.start_own(run_of(0, 3)) == run_of(1, 1)
}
