# Notes

## Rules that must always hold
These hold however messages are lost, repeated or delayed. README.md and the tests refer to them by
number.

1. Our own jobs never wait at home while a guest has one of our machines, or one is idle or held for
   a guest. This stops when a job is sent away: it isn't called back, so it may be traveling, or
   waiting at a host, while one of our machines is idle. It applies again once the job is home.
2. We never lend more machines at once than our limit, and a machine runs one job at a time.
3. A spare machine goes to the requester that we owe the most. A displaced guest that's waiting here
   counts as a request from its owner.
4. Each host's share of a finished job is credited once, however often its notice or its receipt
   arrives.
5. Once the receipts have arrived, our tally and our partner's agree.
6. Our job never travels to a cooperative that we excluded, even when a host sends it onward.
7. No job is lost, and none runs in two places or finishes twice.
8. A job is sent onward only if its owner, asked since the job last lost a machine, has said that it
   has no room.
9. A finished job's credits, plus its work at home, add up to exactly its `takes`. An unfinished job
   has earned nothing.
10. A job's saved work never shrinks, and never exceeds the work really done on it.
11. Only the host's `lets_finish` decides whether a guest is nearly done, and never its owner's.
12. After three evictions in a row that add no saved work, a job runs only at home.
13. Of the offers that a node reads in one second, it answers none before one from a host that it
    owes less.
14. Adding, removing or moving a cooperative never changes when another's jobs are submitted.

## Other rules

### Order
- Within one second, a node finishes its runs, starts waiting jobs, and reads its packets one at a
  time. Then it answers offers, asks for machines for its own jobs, and lends. So a job that comes
  home in the second that a machine comes free is too late for that machine, and of two that come
  home from different hosts, the first to be read gets an idle one.
- The oldest job goes first. A cooperative's jobs start in the order that they were submitted, and
  one that comes home gets its old place back. A host is sent the oldest job that may go there, of
  those at the sender. An owner's oldest displaced guest starts again first, and is the first to
  leave of those that go home together. The one exception is that an offer passes over a displaced
  guest that has no "no room" answer, however old it is.

### Borrowing and lending
- Nodes don't crash or lie.
- Each question, answer and notice is one message.
- A job is only sent away when all of its owner's machines are busy.
- A debt is between two cooperatives: the machine time received from a partner, less that given to
  it, so it may be below zero. Jobs that haven't finished don't count, and nor do notices or
  receipts that are on their way.
- Of requesters that are owed the same, the one whose standing request is oldest goes first. A
  displaced guest that's already at the host goes before them. Among such guests, the owner of the
  one that has waited longest goes first.
- A node ranks offers by its own tallies, even for a guest that it's passing on. Of hosts that are
  owed the same, the offer that was read first goes first. On a network with a fixed delay, that's
  the host that's listed first.

### Evictions and saved work
- Local work takes an idle machine first, then one held for a guest, then that of a guest that isn't
  nearly done, and only then that of one that is. Among either kind of guest, it evicts the one that
  would lose the least work, and of those the last to start or resume. Whether a guest saves, and
  what its owner is owed, have no bearing on whether it's nearly done.
- A job saves, at no cost, whenever its work done reaches a multiple of `saves_every`, even in the
  second that it's evicted. A save counts only if that work, from all of its runs together, exceeds
  `resume_takes`. An evicted job with no such save starts again from the beginning. With one, each
  later run first occupies its machine for `resume_takes`, even at home or at the same host.
  Resuming isn't work, so it's never saved, lost or credited.
- The evictions of rule 12 are counted at all hosts together. One that adds saved work sets the
  count to zero, and losing a held machine leaves it as it is. A homebound job keeps its saved work,
  and earlier hosts get their shares when it finishes. No host is asked for its sake, though a
  request that was already made stands until an offer isn't filled.

### Displaced guests
- When a guest loses its machine, or the one held for it, the host asks its owner whether it has
  room for that job. If the guest is homebound, or excludes every other host, there's no question,
  and it goes home in the same second.
- The owner answers every question as it reads it. It has room if any of its machines isn't running
  one of its own jobs, so one that's held or runs a guest counts. Answering reserves nothing and
  evicts nobody.
- The host acts on the answer in the second that it reads it. On "room" the guest goes home, and may
  be sent out again from there. On "no room" the host asks the other hosts in the owner's name as it
  reads, even before it answers that second's offers. An answer is ignored if the guest has left or
  started again since the question, even if it has been displaced once more.
- A displaced guest is ranked for its host's own machines until it leaves, even in the second that
  its answer is read. Answered or not, it goes home three retry times after it lost its machine. The
  retry time, after which any message is sent again, is twice `max_delay` plus 1s.

### Credit
- A host's share of a job is the work that was kept from its runs there, plus the last run's work if
  it finished there. The owner pays each share, and a shared job counts as one job in each of its
  hosts' tallies. Work at home earns nothing, and a host neither earns nor owes anything for passing
  a guest on.
- A host that finishes a job sends its own receipt before any notice. Notices go out in the
  scenario's order, and each is read after its sender's earlier messages.

### Scenarios
- Names are compared without regard to case, even in drawing submission times. Renaming a
  cooperative redraws its jobs, and two with the same entries draw their times independently.
- A repeated name, an unknown name in `excludes`, an unknown field and a cooperative that excludes
  itself are all refused.
- An exclusion works one way: a cooperative still hosts the jobs of one that it excludes.
- A `saves_every`, `resume_takes` or `lets_finish` of `null` counts as not given. Any other
  `saves_every` brings the report's table of saved work, even if it applies to no job.
- A `lending_limit` above `machines` is allowed, and means that every idle machine may be lent.
