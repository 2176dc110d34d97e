# Notes

## Open questions about the spec
- **What is "a limit on lending"?** We take it as the most machines that a cooperative lends at one
  time. It could also mean hours in a month, or a cap on what a partner may owe. Neither is built,
  so a cooperative that never lends can go on borrowing whatever nobody else wants.
- **What does interrupted work earn?** Nothing. The spec credits finished jobs, so a guest that
  loses its machine starts again from the beginning, and only the host that finishes it is credited.
- **Can a node crash or lie?** We assume not. The spec only names lost and repeated messages.

## Rules that must always hold
1. Our own jobs never wait while a guest has one of our machines, or one is idle or held for a guest.
2. We never lend more machines at once than our limit, and a machine runs one job at a time.
3. A spare machine is offered to the requester that we owe the most.
4. A finished job earns credit once, however often its receipt arrives.
5. Once the receipts have arrived, our tally and our partner's agree.
6. Our job never travels to a cooperative that we excluded, even when a host sends it onward.
7. No job is lost, and none runs in two places or finishes twice.
