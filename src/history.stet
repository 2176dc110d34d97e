// What can be read off a list of the letters that a node has sent or been delivered. Only claims
// use this, so none of it runs.
import ./basics { Coop }
import ./jobs { Job }
import ./ledger { Receipt }
import ./messages { HostOffer, Letter, Message, Notice, Request, cargo }

pub spec fn messages_with(letters: [Letter], peer: Coop) -> [Message] {
  letters.filter(letter => letter.peer == peer).map(letter => letter.message)
}

pub spec fn receipts_to(letters: [Letter], owner: Coop) -> [Receipt] {
  letters.flat_map(letter => if letter.peer == owner and letter.message is :receipt(receipt) {
    [receipt]
  } else {
    []
  })
}

pub spec fn notices_in(letters: [Letter]) -> [Notice] {
  letters.flat_map(letter => if letter.message is :notice(notice) { [notice] } else { [] })
}

pub spec fn copies_in(letters: [Letter], job: Job) -> Int {
  letters.sum(letter => cargo(letter.message).count_of(job))
}

// The requests that these letters make and don't end, oldest first.
pub spec fn standing(letters: [Letter]) -> [Request] {
  last = letters.last() else return []
  updated(standing(letters[..letters.size - 1]), last.peer, last.message)
}

pub spec fn updated(requests: [Request], peer: Coop, message: Message) -> [Request] {
  match message {
    :ask(owner) => requests + [Request { peer, owner }]
    :answer(offer, jobs) if jobs.size < offer.slots => {
      requests.filter(request => request != Request { peer, owner: offer.owner })
    }
    else => requests
  }
}

pub spec fn offers_in(letters: [Letter]) -> [HostOffer] {
  letters.flat_map(letter => if letter.message is :offer(offer) {
    [HostOffer { host: letter.peer, offer }]
  } else {
    []
  })
}

// The offers that these letters answer.
pub spec fn answers_in(letters: [Letter]) -> [HostOffer] {
  letters.flat_map(letter => if letter.message is :answer(offer, _) {
    [HostOffer { host: letter.peer, offer }]
  } else {
    []
  })
}

// The job's owner has answered "no room" to some question about it.
pub spec fn was_refused(job: Job, letters: [Letter]) -> Bool {
  letters.any(letter => {
    letter.peer == job.owner
      and letter.message is :tell_room(question, false)
      and question.job == job.number
  })
}
