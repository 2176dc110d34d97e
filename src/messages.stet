// What nodes say to each other.
//
// A node with waiting jobs asks each cooperative that they may go to. The request stands until it's
// used up. A host with spare machines holds them and offers them to one requester, which answers
// with jobs. When a guest finishes, its host sends the owner a receipt. When local work displaces a
// guest, its host asks the owner whether it has room. If so, the guest goes home. If not, the host
// asks the others in the owner's name, and sends the guest home if no machine turns up soon.
// Whoever finishes a job tells the other hosts whose work it kept, and each sends its own receipt.
import ./basics { Coop }
import ./jobs { Job, JobNumber }
import ./ledger { Receipt }
import ./machines { Ticket }

// A standing request for machines to run an owner's jobs, and the other node that's party to it.
pub data Request { peer: Coop, owner: Coop }

pub data Offer { ticket: Ticket, owner: Coop, slots: Size }

// An offer, and the host that made it.
pub data HostOffer { host: Coop, offer: Offer }

// Whether an owner has room for one of its jobs. A host numbers its displacements with `serial`, so
// that an answer about an earlier one isn't taken for the latest.
pub data Question { job: JobNumber, serial: Int }

// Tells a host that a job has finished, and gives the receipt for that host's share.
pub data Notice { owner: Coop, receipt: Receipt }

pub spec fn Notice.is_about(self, job: Job) -> Bool {
  @owner == job.owner and @receipt.job == job.number
}

pub type Message =
  | ask(owner: Coop)  // for machines to run this owner's jobs
  | offer(Offer)
  | answer(Offer, jobs: List<Job>)  // With fewer jobs than slots, it also ends the request.
  | ask_room(Question)
  | tell_room(Question, has_room: Bool)
  | send_home(Job)
  | notice(Notice)
  | receipt(Receipt)

// A message, and the node that it went to or came from.
pub data Letter { peer: Coop, message: Message }

pub spec fn cargo(message: Message) -> [Job] {
  match message {
    :answer(_, jobs) => jobs
    :send_home(job) => [job]
    :ask(_) | :offer(_) | :ask_room(_) | :tell_room(_, _) | :notice(_) | :receipt(_) => []
  }
}

// No job in the message excludes this cooperative or would be a homebound guest there, and a job
// that's sent home goes to its owner.
pub spec fn may_go_to(message: Message, coop: Coop) -> Bool {
  match message {
    :answer(_, jobs) => every job in jobs { job.may_visit_spec(coop) }
    :send_home(job) => job.owner == coop and not job.excludes.has(coop)
    :ask(_) | :offer(_) | :ask_room(_) | :tell_room(_, _) | :notice(_) | :receipt(_) => true
  }
}
