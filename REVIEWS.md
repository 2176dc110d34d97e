# Reviews

## 2027-01-08, of 9c88d9c

**No bug found.**

### What was tried
- The 21 cases in examples.jsonl and ticket.jsonl all print what's expected.
- 5,000 random scenarios, with 2 to 7 cooperatives, exclusions, saving, `lets_finish`, and up to 99%
  loss and 100% repeats. A separate checker replayed each trace against the limits, local work
  first, exclusions, the choice of guest to evict, saved work, credits, and the report's waits and
  totals. It saw 9,953 evictions, 127 of them with a guest exactly `lets_finish` from its end. It
  didn't check which requester gets an offer, which is proved. In 749 of the scenarios, a
  `lets_finish` of 0s or null printed the same as none.
- Odd times, names (accents, case, spaces, invisible characters), seeds and options. Repeated and
  misspelled fields, a byte-order mark, and a file that's empty, cut short, doubled or behind a
  link. The program's own output as its input, and a full disk.
- 100-year times, 2^56 machines, 600,000 entries, and 5,000,000 jobs. Those took 9s and 1.1 GB when
  all waited at once, and 43s in a busy pool on a lossy network.

### For the owner to decide
Each of these follows the rules as NOTES.md and README.md give them, but could hurt a user.

1. **A nearly done guest is still evicted when there's no other guest to take.** The ticket says
   that it's left to finish, and SPEC.md that local work takes precedence. This is the open question
   in NOTES.md. Here A#2 is evicted 1s from its end, despite `lets_finish`, and loses 2h 59m 59s to
   save B's job a wait of 1s:

       {"cooperatives": [
        {"name": "A", "machines": 1, "lending_limit": 0, "jobs": [
          {"at": "0s", "takes": "3h", "count": 2}]},
        {"name": "B", "machines": 1, "lending_limit": 1, "lets_finish": "5m", "jobs": [
          {"at": "3h2s", "takes": "1m"}]}]}

2. **Sparing a guest can cost far more than it saves,** since the ticket doesn't weigh the two
   losses. Here B spares A#3, which has run for 2m, and evicts A#2, which loses 9h:

       {"cooperatives": [
        {"name": "A", "machines": 1, "lending_limit": 0, "jobs": [{"at": "0s", "takes": "1d"},
          {"at": "0s", "takes": "10h"}, {"at": "9h", "takes": "6m"}]},
        {"name": "B", "machines": 2, "lending_limit": 2, "lets_finish": "5m", "jobs": [
          {"at": "9h2m", "takes": "1m"}]}]}

3. **The pool can leave a cooperative worse off than working alone,** since a job that's sent away
   isn't called back. In the first scenario, give A one job of 10s and then one of 3h. A's machine
   is idle from 10s on, while the long job runs at B and is evicted. It waits 3h 1s, and would have
   waited 10s alone.

4. **Heavy loss wastes held machines, just as long delays do.** README.md warns only of delays. Here
   H's 50 machines are more than three times what's needed, and X's mean wait is 3s. With a
   `min_delay` of 1m it's 4h 14m. With a `max_delay` of 3s it's 1m 6s at 60% loss, and 13h 30m at
   90%.

       {"cooperatives": [{"name": "H", "machines": 50, "lending_limit": 50},
        {"name": "X", "machines": 1, "lending_limit": 0, "jobs": [{"at": "0s", "takes": "2d"},
          {"at": "0s", "over": "1d", "count": 20000, "takes": "10s"}]},
        {"name": "Y", "machines": 1, "lending_limit": 0, "jobs": [{"at": "0s", "takes": "2d"},
          {"at": "0s", "over": "1d", "count": 20000, "takes": "10s"}]},
        {"name": "Z", "machines": 1, "lending_limit": 0, "jobs": [{"at": "0s", "takes": "2d"},
          {"at": "0s", "count": 10, "takes": "10h"}, {"at": "11h", "takes": "5m"}]}]}

5. **A cooperative that never lends can borrow without end.** In scenarios/month.json, Tero gives
   nothing and receives 17d 19h 50m, nearly as much as Yerba, which lends.

6. **Some allowed scenarios take minutes.** At 99% loss a message is sent about 10,000 times, so a
   week of 55,000 jobs at three cooperatives took 130s, for 2.3 billion packets. README.md doesn't
   warn of that. It does warn of thousands of machines: three cooperatives of 5,000 took 90s for
   2,250,000 jobs, and 100,000 guests that were evicted and restarted at one host took 60s.

## 2027-01-08, second review, of 6c4a7ca

**No bug found.** The code is the same as in the review above, so this one looked elsewhere.

### What was tried
- 2,000 random scenarios with up to 14 cooperatives of up to 25 machines, on networks with a fixed
  delay and no loss. A separate simulator, written after reading the code, gave the same trace, line
  for line, and the same figures in the report. That covers what the last checker didn't: who gets
  each offer, that every held machine is offered, ties, and the packet counts. There were some
  155,000 offers, 16,000 evictions and 2,100 guests sent onward.
- In each of those, the "alone" columns match a plain queue, on a lossy network too. `--trace`
  doesn't change the report, and `--repeat 100` changes nothing but the packet counts.
- Rates of loss and repeats are as asked, and submissions are spread evenly, with both ends
  included. `--loss` and `--repeat` print the same as the fields do, and move no submission.
- Times that could be misread, such as `1M`, `1mo`, `P1M`, `1,5h`, `1h30` and `01:30`, are refused.
  So are Latin-1, UTF-16, a million open brackets, a folder, and counts such as `1.000`. A slow pipe
  and CRLF are read, and a closed input or output gives the right exit code.
- 30,300 jobs of 100 years, with delays of up to 100 years and 99% loss. A trace of 5,000,000 jobs
  took 45s, and 400,000 entries with random exclusions among ten cooperatives took 10s.

### For the owner to decide
These are in addition to the six above. Each follows the rules as NOTES.md and README.md give them.

7. **The oldest job can be sent out and evicted for as long as its owner has a backlog.** It gets
   its old place back, so it's the first to be sent to the host that just evicted it, and it's away
   whenever a machine comes free at home. Here A#2 would finish at 2h 10m alone. With `--seed 3`
   it's evicted 991 times, and finishes after 7d, last of all A's 1,002 jobs. With seed 1 it takes
   3d 5h 30m, and B earns nothing for the 4d of work that it loses to evictions. With a
   `saves_every` of 5m, A#2 finishes at 2h 37m 35s.

       {"cooperatives": [
        {"name": "A", "machines": 1, "lending_limit": 0, "jobs": [{"at": "0s", "takes": "10m"},
          {"at": "0s", "takes": "2h"}, {"at": "1s", "takes": "10m", "count": 1000}]},
        {"name": "B", "machines": 1, "lending_limit": 1, "jobs": [
          {"at": "0s", "over": "1w", "count": 1000, "takes": "1s"}]}]}

8. **On the default network, the cooperative that's listed first is favored.** With a fixed delay
   its offers are read first, so it earns the credit, and is then served first. B and C are alike
   here, but B hosts 97 of A's jobs and C hosts 3. In their busy day B's mean wait is 8h 16m, and
   C's is 11h 55m. Swapping them in the file swaps those figures, and other seeds don't even them
   out. A `max_delay` of 3s does (52 jobs and 48). Neither the report nor README.md warns of it.

       {"cooperatives": [
        {"name": "A", "machines": 1, "lending_limit": 1, "jobs": [{"at": "0s", "takes": "1w"},
          {"at": "0s", "over": "6d", "count": 100, "takes": "10m"}]},
        {"name": "B", "machines": 2, "lending_limit": 2, "jobs": [
          {"at": "8d", "count": 300, "takes": "10m", "excludes": ["C"]}]},
        {"name": "C", "machines": 2, "lending_limit": 2, "jobs": [
          {"at": "8d", "count": 300, "takes": "10m", "excludes": ["B"]}]}]}

9. **Long guests can shut out a cooperative that's owed,** since a guest is never evicted for
   another, and nothing limits its length. Here H owes A 20h, but T, which never lends, asks an hour
   earlier and keeps both of H's machines for a week. A gets no help, and its mean wait is 9h 30m.
   If T asks at `25h1m` instead, it's 4h 30m.

       {"cooperatives": [
        {"name": "H", "machines": 2, "lending_limit": 2, "jobs": [
          {"at": "0s", "takes": "10h", "count": 4}]},
        {"name": "A", "machines": 2, "lending_limit": 2, "excludes": ["T"], "jobs": [
          {"at": "25h", "takes": "1h", "count": 40}]},
        {"name": "T", "machines": 1, "lending_limit": 0, "excludes": ["A"], "jobs": [
          {"at": "1d", "takes": "1w", "count": 3}]}]}

10. **Adding a cooperative redraws the jobs of those listed after it,** with the same seed. Put one
    with no jobs and a `lending_limit` of 0 first in scenarios/month.json, and Hornero's "Mean
    alone" goes from 25m 48s to 33m 36s. Someone who compares the pool with and without a member
    could take that for the member's effect. Listing it last leaves the others' jobs as they were.

11. **Hundreds of machines can take minutes too,** and README.md warns only of thousands (see 6).
    Five cooperatives of 500 machines took 148s, each with 1,000,000 jobs of 30m over `6w` that save
    every 5m, at 10% loss, 5% repeats and a `max_delay` of 3s. With 5 machines each and `600w`, as
    many jobs took 18s.
