# Notes

## Open questions about the spec
Should a host put off asking in an owner's name until it has answered that second's offers? Offers
are answered "before it asks or lends", but a host also asks the others "as it reads" an answer of
"no room". Both are kept, by taking the first to mean asking for its own jobs. So that request can
go out, and show in the trace, before an offer of the same second is answered.

## Rules that must always hold
1. Our own jobs never wait at home while a guest has one of our machines, or one is idle or held for
   a guest. This stops when a job is sent away: it isn't called back, so it may be traveling, or
   waiting at a host, while one of our machines is idle. It applies again once the job is home.
2. We never lend more machines at once than our limit, and a machine runs one job at a time.
3. A spare machine goes to the requester that we owe the most. A displaced guest that's waiting here
   counts as a request from its owner.
4. Each host's share of a finished job is credited once, however often its notice or its receipt
   arrives.
5. Once the receipts have arrived, our tally and our partner's agree.
6. Our job never travels to a cooperative that we excluded, even when a host sends it onward.
7. No job is lost, and none runs in two places or finishes twice.
8. A job is sent onward only if its owner, asked since the job last lost a machine, has said that it
   has no room.
9. A finished job's credits, plus its work at home, add up to exactly its `takes`. An unfinished job
   has earned nothing.
10. A job's saved work never shrinks, and never exceeds the work really done on it.
11. Only the host's `lets_finish` decides whether a guest is nearly done, and never its owner's.
12. A scenario with no `lets_finish` above 0s prints exactly what it does without that field.
13. After three evictions in a row that add no saved work, a job runs only at home.
14. Of the offers that a node reads in one second, it answers none before one from a host that it
    owes less.
15. Adding, removing or moving a cooperative never changes when another's jobs are submitted.

They hold however messages are lost, repeated or delayed, and that includes questions, answers and
notices.

## Other rules
- The lending limit is the most machines that a cooperative lends at one time. Nothing limits hours
  or debts, so a cooperative that never lends can go on borrowing whatever nobody else wants.
- A job saves, at no cost, whenever its work done reaches a multiple of `saves_every`, even in the
  second that it's evicted. A save counts only if that work, from all of its runs together, exceeds
  `resume_takes`.
- An evicted job keeps its work up to its last save, wherever it goes next, and only the rest is
  lost. One that has no save starts again from the beginning.
- An eviction is fruitless if it adds nothing to the job's saved work. Those in a row are counted at
  all hosts together. An eviction that adds some sets the count to zero, and losing a held machine
  leaves it as it is.
- At the third, the job is homebound. It goes home in that second, with no question to its owner,
  and never leaves again. It keeps its old place and its saved work, and earlier hosts get their
  shares when it finishes. Offers pass over it, and no host is asked for its sake, though a request
  that was already made stands until an offer isn't filled.
- Each run of a job with saved work first occupies its machine for `resume_takes`, even at home or
  at the same host. Resuming isn't work, so it's never saved, lost or credited.
- A host's share of a job is the work that was kept from its runs there, plus the last run's work if
  it finished there. Work at home earns nothing.
- A host that finishes a job credits itself with its share, and sends the owner one receipt. Then
  whoever finished it, host or owner, tells each other host that has a share, in the scenario's
  order. Such a host credits itself and sends its receipt as it reads that notice, which is after
  the sender's earlier messages.
- A shared job counts as one job in each of its hosts' tallies.
- Nodes don't crash or lie.
- A host may hold all of its spare machines for one requester, for a round trip, since a request
  doesn't say how many jobs are waiting.
- A cooperative's jobs start in the order that they were submitted, and one that comes home gets
  its old place back. A host gets the oldest job that may go there, of those at the node that sends
  it. Likewise, an owner's oldest displaced guest starts again first, and is the first to leave of
  those that go home together. The one exception is that an offer passes over a displaced guest that
  has no "no room" answer, however old it is.
- Within one second, a node finishes its runs, starts waiting jobs, and then reads its packets one
  at a time. So a job that comes home in the second that a machine comes free is too late for that
  machine, and of two that come home from different hosts, the first to be read gets an idle one.
- A node answers a second's offers after it has read all of that second's packets, and before it
  asks for its own jobs or lends. It begins with the host that it owes the least by its own tallies,
  even for a guest that it's passing on, and a host that owes it counts as below zero. Of hosts owed
  the same, the offer read first goes first. On a network with a fixed delay, that's the one listed
  first.
- A job is only sent away when all of its owner's machines are busy. The owner doesn't call it back
  if one of them comes free.
- A debt is between two cooperatives: the machine time received from a partner, less that given to
  it. Jobs that haven't finished don't count, and nor do notices or receipts that are on their way.
- Of requesters that are owed the same, the one whose standing request is oldest goes first. A
  displaced guest that's already at the host goes before them. Among such guests, the owner of the
  one that has waited longest goes first.
- A guest is never evicted for another guest, however much that one's owner is owed.
- A running guest is nearly done when its run would end within its host's `lets_finish`, or exactly
  then, counting any resuming still to do. Whether it saves, and what its owner is owed, make no
  difference.
- Local work takes an idle machine first, then one held for a guest, then that of a guest that isn't
  nearly done, and only then that of one that is. Among either kind of guest, it evicts the one that
  would lose the least work, and of those the last to start or resume.
- A displaced guest is ranked by what its owner is owed, and its owner pays. A host neither earns
  nor owes anything for passing it on.
- When a guest loses its machine, or the one held for it, the host asks its owner whether it has
  room for that job. If the guest is homebound, or excludes every other host, there's no question,
  and it goes home in the same second.
- The owner answers every question as it reads it. It has room if any of its machines isn't running
  one of its own jobs, so one that's held or runs a guest counts. Answering reserves nothing and
  evicts nobody.
- If the owner has room, the guest goes home in the second that the host reads the answer. It may be
  sent out again from there. If the owner has none, the host asks the other hosts as it reads the
  answer, and the guest may go onward.
- An answer is ignored if the guest has left or started again since that question, even if it has
  been displaced once more.
- Until it leaves, a displaced guest is ranked for its host's own machines, even in the second that
  its answer is read.
- A message is sent again after twice `max_delay` plus 1s. A displaced guest goes home three times
  that long after it lost its machine, whether or not its owner has answered.
- Each question, answer and notice is one message, which the report counts under Others.
- An exclusion works one way: a cooperative still hosts the jobs of one that it excludes.
- A cooperative's submission times depend only on the seed, its own entries and its name, compared
  as names are elsewhere. So renaming one redraws its jobs, and two with the same entries draw their
  times independently.
- Names are compared without regard to case. A repeated name, an unknown name in `excludes`, an
  unknown field and a cooperative that excludes itself are all refused.
- A `saves_every`, `resume_takes` or `lets_finish` of `null` counts as not given. Any other
  `saves_every` brings the report's table of saved work, even if it applies to no job.
- A `lending_limit` above `machines` is allowed, and means that every idle machine may be lent.
