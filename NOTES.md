# Notes

## Open questions about the spec
None.

## Rules that must always hold
1. Our own jobs never wait at home while a guest has one of our machines, or one is idle or held for
   a guest. This stops when a job is sent away: it isn't called back, so it may be traveling, or
   waiting at a host, while one of our machines is idle. It applies again once the job is home.
2. We never lend more machines at once than our limit, and a machine runs one job at a time.
3. A spare machine goes to the requester that we owe the most. A displaced guest that's waiting here
   counts as a request from its owner.
4. A finished job earns credit once, however often its receipt arrives.
5. Once the receipts have arrived, our tally and our partner's agree.
6. Our job never travels to a cooperative that we excluded, even when a host sends it onward.
7. No job is lost, and none runs in two places or finishes twice.
8. A job is sent onward only if its owner, asked since the job last lost a machine, has said that it
   has no room.

They hold however messages are lost, repeated or delayed, and that includes questions and answers.

## Other rules
- The lending limit is the most machines that a cooperative lends at one time. Nothing limits hours
  or debts, so a cooperative that never lends can go on borrowing whatever nobody else wants.
- Interrupted work earns nothing. A guest that loses its machine starts again from the beginning,
  and only the host that finishes it is credited.
- Nodes don't crash or lie.
- A host may hold all of its spare machines for one requester, for a round trip, since a request
  doesn't say how many jobs are waiting.
- A cooperative's jobs start in the order that they were submitted, and one that comes home gets
  its old place back. A host gets the oldest job that may go there, of those at the node that sends
  it. Likewise, an owner's oldest displaced guest starts again first, and is the first to leave of
  those that go home together. The one exception is that an offer passes over a displaced guest that
  has no "no room" answer, however old it is.
- Within one second, a node finishes its runs, starts waiting jobs, and then reads its packets one
  at a time. So a job that comes home in the second that a machine comes free is too late for that
  machine, and of two that come home from different hosts, the first to be read gets an idle one.
- A job is only sent away when all of its owner's machines are busy. The owner doesn't call it back
  if one of them comes free.
- A debt is between two cooperatives: the machine time received from a partner, less that given to
  it. Guests that are still running don't count, and nor do receipts that haven't arrived.
- Of requesters that are owed the same, the one whose standing request is oldest goes first. A
  displaced guest that's already at the host goes before them. Among such guests, the owner of the
  one that has waited longest goes first.
- A guest is never evicted for another guest, however much that one's owner is owed.
- Local work takes an idle machine first, then one held for a guest, then the newest guest's.
- A displaced guest is ranked by what its owner is owed, and its owner pays. The host that passes
  it on neither earns nor owes anything.
- When a guest loses its machine, or the one held for it, the host asks its owner whether it has
  room for that job. If the guest excludes every other host, there's no question, and it goes home
  in the same second.
- The owner answers every question as it reads it. It has room if any of its machines isn't running
  one of its own jobs, so one that's held or runs a guest counts. Answering reserves nothing and
  evicts nobody.
- If the owner has room, the guest goes home in the second that the host reads the answer. It may be
  sent out again from there. If the owner has none, the host asks the other hosts as it reads the
  answer, and the guest may go onward.
- An answer is ignored if the guest has left or started again since that question, even if it has
  been displaced once more.
- Until it leaves, a displaced guest is ranked for its host's own machines, even in the second that
  its answer is read.
- A message is sent again after twice `max_delay` plus 1s. A displaced guest goes home three times
  that long after it lost its machine, whether or not its owner has answered.
- Each question and each answer is one message, which the report counts under Others.
- An exclusion works one way: a cooperative still hosts the jobs of one that it excludes.
- Names are compared without regard to case. A repeated name, an unknown name in `excludes`, an
  unknown field and a cooperative that excludes itself are all refused.
- A `lending_limit` above `machines` is allowed, and means that every idle machine may be lent.
