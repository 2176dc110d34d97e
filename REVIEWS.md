# Reviews

## 2027-01-08, of 9c88d9c

**No bug found.**

### What was tried
- The 21 cases in examples.jsonl and ticket.jsonl all print what's expected.
- 5,000 random scenarios, with 2 to 7 cooperatives, exclusions, saving, `lets_finish`, and up to 99%
  loss and 100% repeats. A separate checker replayed each trace against the limits, local work
  first, exclusions, the choice of guest to evict, saved work, credits, and the report's waits and
  totals. It saw 9,953 evictions, 127 of them with a guest exactly `lets_finish` from its end. It
  didn't check which requester gets an offer, which is proved. In 749 of the scenarios, a
  `lets_finish` of 0s or null printed the same as none.
- Odd times, names (accents, case, spaces, invisible characters), seeds and options. Repeated and
  misspelled fields, a byte-order mark, and a file that's empty, cut short, doubled or behind a
  link. The program's own output as its input, and a full disk.
- 100-year times, 2^56 machines, 600,000 entries, and 5,000,000 jobs. Those took 9s and 1.1 GB when
  all waited at once, and 43s in a busy pool on a lossy network.

### For the owner to decide
Each of these follows the rules as NOTES.md and README.md give them, but could hurt a user.

1. **A nearly done guest is still evicted when there's no other guest to take.** The ticket says
   that it's left to finish, and SPEC.md that local work takes precedence. This is the open question
   in NOTES.md. Here A#2 is evicted 1s from its end, despite `lets_finish`, and loses 2h 59m 59s to
   save B's job a wait of 1s:

       {"cooperatives": [
        {"name": "A", "machines": 1, "lending_limit": 0, "jobs": [
          {"at": "0s", "takes": "3h", "count": 2}]},
        {"name": "B", "machines": 1, "lending_limit": 1, "lets_finish": "5m", "jobs": [
          {"at": "3h2s", "takes": "1m"}]}]}

2. **Sparing a guest can cost far more than it saves,** since the ticket doesn't weigh the two
   losses. Here B spares A#3, which has run for 2m, and evicts A#2, which loses 9h:

       {"cooperatives": [
        {"name": "A", "machines": 1, "lending_limit": 0, "jobs": [{"at": "0s", "takes": "1d"},
          {"at": "0s", "takes": "10h"}, {"at": "9h", "takes": "6m"}]},
        {"name": "B", "machines": 2, "lending_limit": 2, "lets_finish": "5m", "jobs": [
          {"at": "9h2m", "takes": "1m"}]}]}

3. **The pool can leave a cooperative worse off than working alone,** since a job that's sent away
   isn't called back. In the first scenario, give A one job of 10s and then one of 3h. A's machine
   is idle from 10s on, while the long job runs at B and is evicted. It waits 3h 1s, and would have
   waited 10s alone.

4. **Heavy loss wastes held machines, just as long delays do.** README.md warns only of delays. Here
   H's 50 machines are more than three times what's needed, and X's mean wait is 3s. With a
   `min_delay` of 1m it's 4h 14m. With a `max_delay` of 3s it's 1m 6s at 60% loss, and 13h 30m at
   90%.

       {"cooperatives": [{"name": "H", "machines": 50, "lending_limit": 50},
        {"name": "X", "machines": 1, "lending_limit": 0, "jobs": [{"at": "0s", "takes": "2d"},
          {"at": "0s", "over": "1d", "count": 20000, "takes": "10s"}]},
        {"name": "Y", "machines": 1, "lending_limit": 0, "jobs": [{"at": "0s", "takes": "2d"},
          {"at": "0s", "over": "1d", "count": 20000, "takes": "10s"}]},
        {"name": "Z", "machines": 1, "lending_limit": 0, "jobs": [{"at": "0s", "takes": "2d"},
          {"at": "0s", "count": 10, "takes": "10h"}, {"at": "11h", "takes": "5m"}]}]}

5. **A cooperative that never lends can borrow without end.** In scenarios/month.json, Tero gives
   nothing and receives 17d 19h 50m, nearly as much as Yerba, which lends.

6. **Some allowed scenarios take minutes.** At 99% loss a message is sent about 10,000 times, so a
   week of 55,000 jobs at three cooperatives took 130s, for 2.3 billion packets. README.md doesn't
   warn of that. It does warn of thousands of machines: three cooperatives of 5,000 took 90s for
   2,250,000 jobs, and 100,000 guests that were evicted and restarted at one host took 60s.
