# Notes

## Open questions about the spec
- **What is "a limit on lending"?** We take it as the most machines that a cooperative lends at one
  time. It could also mean hours in a month, or a cap on what a partner may owe. Neither is built,
  so a cooperative that never lends can go on borrowing whatever nobody else wants.
- **What does interrupted work earn?** Nothing. The spec credits finished jobs, so a guest that
  loses its machine starts again from the beginning, and only the host that finishes it is credited.
- **Should a displaced guest go home if its owner is idle?** The spec says "home or onward". We try
  onward first, and a host doesn't know whether the owner is busy. So the pool can be much worse
  than working alone: an 8h job that would have waited 59s at home waited 21h, as it was evicted
  three times while its owner's machine stood idle. Going home first would avoid that, but would
  cost a trip whenever the owner is still busy.
- **May a host hold all of its spare machines for one requester?** We do, for a round trip, since a
  request doesn't say how many jobs are waiting. On a slow network, those that are owed more can
  keep taking turns. With a delay of 1m and four of them submitting a job a minute, a fifth waited
  3h, while the host never ran more than 33 of its 100 machines. A request could give a number
  instead, which would tell the host more about the requester's work.
- **Can a node crash or lie?** We assume not. The spec only names lost and repeated messages.

## Rules that must always hold
1. Our own jobs never wait at home while a guest has one of our machines, or one is idle or held for
   a guest. This stops when a job is sent away: it isn't called back, so it may be traveling, or
   waiting at a host, while one of our machines is idle. It applies again once the job is home.
2. We never lend more machines at once than our limit, and a machine runs one job at a time.
3. A spare machine goes to the requester that we owe the most. A displaced guest that's waiting here
   counts as a request from its owner.
4. A finished job earns credit once, however often its receipt arrives.
5. Once the receipts have arrived, our tally and our partner's agree.
6. Our job never travels to a cooperative that we excluded, even when a host sends it onward.
7. No job is lost, and none runs in two places or finishes twice.

## Other rules
- A cooperative's jobs start in the order that they were submitted, and one that comes home gets
  its old place back. A host gets the oldest job that may go there, of those at the node that sends
  it. Likewise, an owner's oldest displaced guest starts again first, and is the first to leave of
  those that go home together.
- Within one second, a node finishes its runs, starts waiting jobs, and then reads its packets one
  at a time. So a job that comes home in the second that a machine comes free is too late for that
  machine, and of two that come home from different hosts, the first to be read gets an idle one.
- A job is only sent away when all of its owner's machines are busy. The owner doesn't call it back
  if one of them comes free.
- A debt is between two cooperatives: the machine time received from a partner, less that given to
  it. Guests that are still running don't count, and nor do receipts that haven't arrived.
- Of requesters that are owed the same, the one whose standing request is oldest goes first. A
  displaced guest that's already at the host goes before them. Among such guests, the owner of the
  one that has waited longest goes first.
- A guest is never evicted for another guest, however much that one's owner is owed.
- Local work takes an idle machine first, then one held for a guest, then the newest guest's.
- A displaced guest is ranked by what its owner is owed, and its owner pays. The host that passes
  it on neither earns nor owes anything.
- A message is sent again after twice `max_delay` plus 1s. A displaced guest goes home after three
  times that long with no machine, or in the same second if it excludes every other host.
- An exclusion works one way: a cooperative still hosts the jobs of one that it excludes.
- Names are compared without regard to case. A repeated name, an unknown name in `excludes`, an
  unknown field and a cooperative that excludes itself are all refused.
- A `lending_limit` above `machines` is allowed, and means that every idle machine may be lent.
