// What a finished job's notices add to a node's letters. Only proofs use this.
part of node

spec fn notices_for(job: Job, shares: [Share], finisher: Coop) -> [Letter] {
  claim every letter in result { letter.message is :notice(_) }
  claim every host: Coop {
    every notice: Notice {
      result.count_of(Letter { peer: host, message: :notice(notice) })
        == if host != finisher and notice.is_about(job) {
          shares.count_of(Share { host, seconds: notice.receipt.seconds })
        } else {
          0
        }
    }
  }

  last = shares.last() else return []
  notice = Notice { owner: job.owner, receipt: Receipt { job: job.number, seconds: last.seconds } }
  notices_for(job, shares[..shares.size - 1], finisher)
    + if last.host == finisher {
      []
    } else {
      [Letter { peer: last.host, message: :notice(notice) }]
    }
}

// Notices carry no job or receipt, answer no offer, and make or end no request.
proof fn notices_change_nothing_else(sent: [Letter], notices: [Letter]) {
  require every letter in notices { letter.message is :notice(_) }

  claim standing(sent + notices) == standing(sent)
  claim answers_in(sent + notices) == answers_in(sent)
  claim every owner: Coop {
    receipts_to(sent + notices, owner) == receipts_to(sent, owner)
  }

  claim every job: Job { copies_in(sent + notices, job) == copies_in(sent, job) }
}

proof fn lists_each_share_once(job: Job) {
  claim every share: Share { job.shares().count_of(share) == Int(job.shares().has(share)) }
}
