// A cooperative's private tallies of favors, counted in seconds of machine time.
import ./basics { Coop, Seconds }
import ./jobs { JobNumber }

// Gives a host's share of a job that has finished. The host and the job's owner both book it.
pub data Receipt { job: JobNumber, seconds: Seconds }

// One cooperative's shares of another's finished jobs.
pub type Tally {
  pub readonly jobs: Map<JobNumber, Seconds> = Map(),
  pub readonly total: Seconds = 0,
}
  // The total counts each job once.
  claim @total == @jobs.values().sum()

fn Tally.book(edit self, receipt: Receipt) -> ignorable Bool {
  if @jobs.has(receipt.job) { return false }
  @jobs[receipt.job] = receipt.seconds
  @total += receipt.seconds
  true
}

pub data Account { given: Tally, received: Tally }

fn Account.new() -> Account { Account { given: Tally {}, received: Tally {} } }

pub type Ledger { accounts: Map<Coop, Account> = Map() }

pub fn Ledger.new() -> Ledger { Ledger {} }

pub fn Ledger.account(self, partner: Coop) -> Account { @accounts.get(partner) else Account.new() }

pub fn Ledger.given_to(self, partner: Coop) -> Seconds {
  @accounts.get(partner)?.given.total else 0
}

pub fn Ledger.received_from(self, partner: Coop) -> Seconds {
  @accounts.get(partner)?.received.total else 0
}

// This is negative if the partner owes us.
pub fn Ledger.owed_to(self, partner: Coop) -> Seconds {
  claim result
    == @account(partner).received.jobs.values().sum() - @account(partner).given.jobs.values().sum()

  @received_from(partner) - @given_to(partner)
}

// The later tally has this job, and forgets or changes none, so a late repeat is still recognized.
spec fn adds_job(earlier: Tally, later: Tally, receipt: Receipt) -> Bool {
  later.jobs.get(receipt.job) == (earlier.jobs.get(receipt.job) else receipt.seconds)
    and every other: JobNumber {
      other == receipt.job or later.jobs.get(other) == earlier.jobs.get(other)
    }
}

pub fn Ledger.book_given(edit self, owner: Coop, receipt: Receipt) {
  // A job earns its credit the first time that it's booked, and never again.
  claim @given_to(owner)
    == (old self).given_to(owner)
      + if (old self).account(owner).given.jobs.has(receipt.job) { 0 } else { receipt.seconds }
  claim adds_job((old self).account(owner).given, @account(owner).given, receipt)
  claim identical(@account(owner).received, (old self).account(owner).received)
  claim every other: Coop {
    other == owner or identical(@accounts.get(other), (old @accounts).get(other))
  }

  @accounts.get_or_insert(owner, Account.new()).given.book(receipt)
}

// Returns false for a repeat.
pub fn Ledger.book_received(edit self, host: Coop, receipt: Receipt) -> ignorable Bool {
  // A job is charged the first time that its receipt arrives, and never again.
  claim @received_from(host)
    == (old self).received_from(host)
      + if (old self).account(host).received.jobs.has(receipt.job) { 0 } else { receipt.seconds }
  claim adds_job((old self).account(host).received, @account(host).received, receipt)
  claim identical(@account(host).given, (old self).account(host).given)
  claim every other: Coop {
    other == host or identical(@accounts.get(other), (old @accounts).get(other))
  }

  @accounts.get_or_insert(host, Account.new()).received.book(receipt)
}

// If each of a host's receipts has arrived, in any order and any number of times, the two sides'
// tallies are the same.
pub proof fn tallies_agree(given: Tally, received: Tally, issued: [Receipt], arrived: [Receipt]) {
  require lists(given, issued), lists(received, arrived)
  require every a in issued {
    every b in issued { a.job != b.job or a == b }
  }

  require every receipt in issued { arrived.has(receipt) }
  require every receipt in arrived { issued.has(receipt) }
  claim given.jobs == received.jobs and given.total == received.total

  permutation_of_equal_maps(given.jobs, received.jobs)
}

// The tally has the jobs of these receipts, and no others.
pub spec fn lists(tally: Tally, receipts: [Receipt]) -> Bool {
  (every receipt in receipts { tally.jobs.has(receipt.job) })
    and every job, seconds in tally.jobs { receipts.has(Receipt { job, seconds }) }
}
