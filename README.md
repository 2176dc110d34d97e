# buildpool

Simulates cooperatives that lend each other idle build machines, with no central authority. Each
one's node keeps private tallies of favors, offers spare machines to the requester that it owes the
most, and takes them back the moment its own work returns. The network between the nodes loses,
repeats and reorders packets. The report compares waiting times with what they'd have been alone,
and shows the help that each cooperative gave and received.

## Running it

    stet build
    tmp/main scenarios/month.json                      # five cooperatives, with busy weeks
    tmp/main scenarios/month.json --loss 60 --seed 7   # another month, on a bad network
    tmp/main scenarios/detour.json --trace             # follow one guest, step by step

`--seed`, `--loss` and `--repeat` override the scenario, and `-` reads it from standard input. The
same scenario and seed always give the same report. The exit code is 1 for a mistake in the
scenario, 2 for a bad option or a file that can't be read, 3 if output was lost, and 141 if its
reader went away. If memory runs out, it's 102, with a stack trace.

The first example begins like this. Yerba and Tero have the same machines and the same busy week,
but Tero never lends, so it's served second.

    Finished 12,000 jobs in 28d 8m 16s, with seed 1.

    Waiting times, in the pool and if each had worked alone
    Cooperative  Jobs    Mean     Mean alone    Longest   Longest alone
    Hornero      2300      6s        25m 48s    25m 17s      2h 40m 43s
    Ceibo        1900      6s        56m 16s    23m 11s       5h 3m 19s
    Ñandú        3400     28s     3h 26m 24s  1h 19m 6s      17h 1m 43s
    Yerba        2200  1m 40s  3d 7h 55m 26s     27m 2s  8d 12h 21m 37s
    Tero         2200  6m 33s  3d 6h 57m 32s  1h 1m 47s   8d 11h 13m 4s

A job's wait runs from its submission to the start of the run that finished it, so it includes
travel, and any work that was lost to an eviction.

## A scenario

```json
{
  "seed": 1,
  "network": {"loss_percent": 10, "repeat_percent": 5, "min_delay": "1s", "max_delay": "3s"},
  "cooperatives": [
    {"name": "Hornero", "machines": 2, "lending_limit": 1, "excludes": ["Tero"], "jobs": [
      {"at": "0s", "over": "5d", "count": 500, "takes": "30m"},
      {"at": "2d", "takes": "2h", "excludes": ["Ceibo"]}
    ]},
    {"name": "Ceibo", "machines": 3, "lending_limit": 2},
    {"name": "Tero", "machines": 2, "lending_limit": 2}
  ]
}
```

- `machines` is at least 1, and `lending_limit` is the most of them that are lent at one time.
- An entry in `jobs` is `count` jobs (1 by default). Each needs one machine for `takes`, and is
  submitted at a random time from `at` to `at` + `over` (exactly `at` by default).
- A scenario has at most 5,000,000 jobs in all. They're kept in memory, and that many take about
  1.3 GB if they all wait at once, or more if they have long lists of exclusions.
- `excludes` names the cooperatives that all of an owner's jobs, or one entry's, must never visit.
- Times are whole seconds, up to 100 years, written as in `90s`, `1h30m` or `2w`.
- `seed` (1) and `network` (no faults, and a delay of 1s) are optional. The loss is at most 99%.

## How the nodes work

1. A node with waiting jobs **asks** each cooperative that they may go to.
2. A host with spare machines holds them, and **offers** them to the requester that it owes the most.
3. The requester **answers** with jobs. What it doesn't use is offered to the next.
4. If local work displaces a guest, the host asks the others in the owner's name. It sends the guest
   **onward** if one of them offers soon, and **home** otherwise.
5. When a guest finishes, the host credits itself and sends the owner a **receipt**.

Every message is sent again until it's acknowledged. The rules are in src/node.stet, and NOTES.md
has the finer points.

## What's proved, and what's tested

Proved, for every input on which the code returns:

- No packet carries a job to a cooperative on that job's list of exclusions.
- After each step of a node, if its backlog has a job then all of its machines are on local work.
- Running jobs and held machines never outnumber a node's machines. Guests and held machines never
  outnumber its lending limit.
- When a node offers its spare machines, it picks a request on its list, and by its tallies it owes
  no other owner on that list more. After each step, the list is empty or nothing is left to lend.
- A tally counts a job once, however often its receipt is booked.
- If an owner books all of a host's receipts and no others, in any order and with any repeats, the
  two tallies are equal.

Only tested: that a scenario's exclusions and limits reach the jobs and nodes, that packets go where
they're addressed, that a node's backlog and list of requests are complete, that each finished guest
gets the right receipt and it arrives, that no job is lost or finishes twice, that a run ends, and
the report. An independent auditor (src/audit.tests) checks every rule in NOTES.md after each step
of generated runs.
