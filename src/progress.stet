// The work that a job has saved, which it keeps when it's evicted, and the hosts that did it.
import ./basics { Coop, Seconds }

// How often a job saves, and how long it takes to pick up from a save.
pub data Saving { saves_every: Seconds, resume_takes: Seconds }
  where saves_every >= 1, resume_takes >= 0

// A job has a save that counts when it has done just this much work.
pub spec fn Saving.saves_at(self, work: Int) -> Bool {
  work % @saves_every == 0 and work > @resume_takes
}

// The work in the last save that counts, or 0 if there's none.
pub fn Saving.last_save(self, work_done: Seconds) -> Seconds {
  claim result == 0 or (@saves_at(result) and result <= work_done)
  claim every work: Seconds {
    if @saves_at(work) and work <= work_done { work <= result }
  }

  saved = work_done - work_done % @saves_every
  if saved > @resume_takes { saved } else { 0 }
}

// The work that was kept from all of a job's runs at one host.
pub data Share { host: Coop, seconds: Seconds }

pub spec fn total(shares: [Share]) -> Int { shares.sum(share => share.seconds) }

pub spec fn total_at(shares: [Share], host: Coop) -> Int {
  shares.sum(share => if share.host == host { share.seconds } else { 0 })
}

// Each host is listed once, in the scenario's order.
pub spec fn are_in_order(shares: [Share]) -> Bool {
  every later in 0..shares.size {
    every earlier in 0..later { Int(shares[earlier].host) < Int(shares[later].host) }
  }
}

// A job is never evicted at home, so all of its saved work is some host's share.
pub type Progress { pub readonly saving: Saving, pub readonly shares: List<Share> = [] }
  claim every share in @shares { share.seconds > 0 }
  claim are_in_order(@shares)
  claim @shares.is_empty() or @saving.saves_at(total(@shares))

pub fn Progress.new(saving: Saving) -> Progress { Progress { saving } }

pub fn Progress.saved(self) -> Seconds { @shares.sum(share => share.seconds) }

// Ends a run at this host, by which time the job had done `work_done` in all.
pub fn Progress.keep(edit self, host: Coop, work_done: Seconds) {
  proved require work_done >= total(@shares)
  claim total(@shares) == @saving.last_save(work_done) and total(@shares) >= total(old @shares)
  claim every other: Coop {
    other == host or total_at(@shares, other) == total_at(old @shares, other)
  }

  gained = @saving.last_save(work_done) - @saved()
  if gained == 0 { return }

  at = @shares.find_where(share => Int(share.host) >= Int(host)) else @shares.size
  if @shares.get(at)?.host == host {
    @shares[at].seconds += gained
  } else {
    @shares.insert(at, Share { host, seconds: gained })
  }
}

pub proof fn has_one_share(shares: [Share], host: Coop) {
  require are_in_order(shares)

  claim every share in shares {
    share.host != host or share.seconds == total_at(shares, host)
  }

  claim total_at(shares, host) == 0 or shares.any(share => share.host == host)

  if shares.size > 0 { has_one_share(shares[..shares.size - 1], host) }
}
