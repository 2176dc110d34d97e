// Finishing a job, and crediting each host that has a share of it.
part of node

// The notice gives the work that was kept from the job's runs at this host.
pub spec fn is_kept_share(notice: Notice, job: Job, host: Coop) -> Bool {
  notice.is_about(job) and job.kept_at(host) > 0 and notice.receipt.seconds == job.kept_at(host)
}

// It gives that and the last run's work, to a host that isn't the owner.
pub spec fn is_finishers_share(notice: Notice, job: Job, host: Coop) -> Bool {
  notice.is_about(job)
    and host != job.owner
    and notice.receipt.seconds == job.kept_at(host) + job.work_left()
}

spec fn Node.has_finished_runs_of(self, earlier: Node, now: Seconds) -> Bool {
  earlier.finished.is_prefix_of(@finished)
    and earlier.machines.are_ended(@finished[earlier.finished.size..], now)
}

fn Node.finish_runs(edit self, now: Seconds) {
  claim @took_on(old self, [])
  claim @has_finished_runs_of(old self, now)

  ended = @machines.finish(now)
  for run in ended {
    invariant every job: Job { copies_in(@post.sent, job) == copies_in(old @post.sent, job) }

    @finish_run(run, now)
  }
}

fn Node.finish_run(edit self, run: Run, now: Seconds) {
  claim @finished == old @finished + [run]
  claim every job: Job { copies_in(@post.sent, job) == copies_in(old @post.sent, job) }

  @finished = proof_only(@finished + [run])
  @events.push(:finished(run))
  job = run.job
  if job.owner != @me {
    receipt = Receipt { job: job.number, seconds: job.finishers_share(@me) }
    take_credit(edit @ledger, edit @post, job.owner, receipt, now)
  }

  proof notices_change_nothing_else(@post.sent, notices_for(job, job.shares(), @me))
  proof lists_each_share_once(job)
  tell_other_hosts(edit @post, edit @events, job, now)
}

fn Node.read_notice(edit self, notice: Notice, now: Seconds) {
  claim @took_on(old self, [])
  claim @notices == old @notices + [notice]

  @notices = proof_only(@notices + [notice])
  take_credit(edit @ledger, edit @post, notice.owner, notice.receipt, now)
}

fn take_credit(edit ledger: Ledger, edit post: Post, owner: Coop, receipt: Receipt, now: Seconds) {
  claim every coop: Coop {
    receipts_to(post.sent, coop)
      == receipts_to(old post.sent, coop) + if coop == owner { [receipt] } else { [] }
  }

  ledger.book_given(owner, receipt)
  post.send(owner, :receipt(receipt), now)
}

fn tell_other_hosts(edit post: Post, edit events: List<Event>, job: Job, now: Seconds) {
  claim post.sent == old post.sent + notices_for(job, job.shares(), post.me)

  for at, share in job.shares() {
    invariant post.sent == old post.sent + notices_for(job, job.shares()[..at], post.me)

    if share.host == post.me { continue }
    receipt = Receipt { job: job.number, seconds: share.seconds }
    events.push(:told_finished(share.host, job))
    post.send(share.host, :notice(Notice { owner: job.owner, receipt }), now)
  }
}
