// For the model, which works out the shares by itself.
pub fn with_shares(saving: Saving, take shares: List<Share>) -> Progress {
  Progress { saving, shares }
}

test "a save is made in the second that it's due, and counts only above resume_takes" {
  saving = Saving { saves_every: 5, resume_takes: 10 }
  expect [0, 5, 10, 14, 15, 19, 20].map(work => saving.last_save(work)) == [0, 0, 0, 0, 15, 15, 20]
}

test "each host has one share, in the scenario's order, and none if it added nothing" {
  var progress = Progress.new(Saving { saves_every: 10, resume_takes: 15 })
  for (host, work_done) in [(3, 25), (1, 30), (4, 39), (2, 61), (3, 70)] {
    progress.keep(Coop(host), work_done)
  }

  expect progress.shares.map(share => (Int(share.host), share.seconds))
    == [(1, 10), (2, 30), (3, 30)]
  expect progress.saved() == 70
}
