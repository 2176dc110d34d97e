# buildpool

Simulates cooperatives that lend each other idle build machines, with no central authority. Each
one's node keeps private tallies of favors, offers spare machines to the requester that it owes the
most, and takes them back the moment its own work returns. The network between the nodes loses,
repeats and reorders packets. The report compares waiting times with what they'd have been alone,
and shows the help that each cooperative gave and received.

## Running it

    stet build
    tmp/main scenarios/month.json                      # five cooperatives, with busy weeks
    tmp/main scenarios/month.json --loss 60 --seed 7   # another month, on a bad network
    tmp/main scenarios/detour.json --trace             # follow one guest, step by step

`--seed`, `--loss` and `--repeat` override the scenario, and `-` reads it from standard input. The
same scenario and seed always give the same report. The exit code is 1 for a mistake in the
scenario, 2 for a bad option or a file that can't be read, 3 if output was lost, and 141 if its
reader went away. If memory runs out, it's 102, with a stack trace.

The first example begins like this. Yerba and Tero have the same machines and the same busy week,
but Tero never lends, so it's served second.

    Finished 12,000 jobs in 28d 9m 32s, with seed 1.

    Waiting times, in the pool and if each had worked alone
    Cooperative  Jobs     Mean     Mean alone    Longest   Longest alone
    Hornero      2300       7s        14m 47s    25m 13s       2h 35m 1s
    Ceibo        1900       5s        31m 26s    31m 55s      2h 42m 20s
    Ñandú        3400      20s     3h 52m 23s    46m 39s      17h 52m 9s
    Yerba        2200   2m 24s  3d 5h 53m 38s    37m 19s  8d 10h 13m 24s
    Tero         2200  12m 11s  3d 7h 50m 11s  1h 39m 3s    8d 11h 8m 6s

A job's wait is the time from its submission to its finish, less its `takes`. So it includes travel,
resuming, and any work that was lost to an eviction.

## A scenario

```json
{
  "seed": 1,
  "network": {"loss_percent": 10, "repeat_percent": 5, "min_delay": "1s", "max_delay": "3s"},
  "cooperatives": [
    {"name": "Hornero", "machines": 2, "lending_limit": 1, "excludes": ["Tero"], "jobs": [
      {"at": "0s", "over": "5d", "count": 500, "takes": "30m"},
      {"at": "2d", "takes": "2h", "excludes": ["Ceibo"], "saves_every": "10m", "resume_takes": "1m"}
    ]},
    {"name": "Ceibo", "machines": 3, "lending_limit": 2},
    {"name": "Tero", "machines": 2, "lending_limit": 2}
  ]
}
```

- `machines` is from 1 to 2^56, and `lending_limit` is the most of them that are lent at one time.
- An entry in `jobs` is `count` jobs (1 by default). Each needs one machine for `takes`, and is
  submitted at a random time from `at` to `at` + `over` (exactly `at` by default). Those times
  depend only on the seed, and on the cooperative's own name and entries. So you can compare a pool
  with and without a member, and the others' jobs stay as they were.
- A scenario has at most 5,000,000 jobs in all. They're kept in memory, and that many take about
  1.3 GB if they all wait at once, or more if they have long lists of exclusions.
- It's made for several cooperatives. A month of 30 takes about a second, but 100 take 20s, and 300
  take minutes. Thousands of machines at one cooperative are slow too, and so are thousands of
  different lists of exclusions.
- `excludes` names the cooperatives that all of an owner's jobs, or one entry's, must never visit.
- `saves_every` (at least 1s, and never by default) is how often a job saves its work, and
  `resume_takes` (0s) is how long it takes to pick up from a save. A cooperative may give either,
  for those of its entries that don't.
- `lets_finish` (0s by default) is given by a cooperative, for the guests on its own machines. One
  with at most that long to go, resuming included, is nearly done, and local work evicts another
  guest instead. **If there's no other, it's still evicted,** since local work never waits for a
  guest.
- Times are whole seconds, up to 100 years, written as in `90s`, `1h30m` or `2w`.
- `seed` (1) and `network` (no faults, and a delay of 1s) are optional. The loss is at most 99%.

## How the nodes work

1. A node with waiting jobs **asks** each cooperative that they may go to.
2. A host with spare machines holds them, and **offers** them to the requester that it owes the
   most.
3. The requester **answers** with jobs. What it doesn't use is offered to the next. If several
   offers arrive in one second, it begins with the host that it owes the least, so hosts that are
   alike take turns at earning credit.
4. If local work must evict a guest, it takes the one with the least to lose, passing over those
   that are nearly done if it can. That guest keeps its work up to its last **save**, and resumes
   from there wherever it runs next.
5. If local work displaces a guest, the host asks the owner whether it has **room**. If it has, the
   guest goes **home**. If not, the host asks the others in the owner's name, and the guest goes
   **onward** if one of them offers, or home if no machine turns up soon. Until it leaves, it's
   ranked with the requesters for the host's own machines.
6. After three evictions in a row that add nothing to its saved work, a job is **homebound**. It
   goes home at once, and waits in its old place for one of its owner's machines, while newer jobs
   go out.
7. When a guest finishes, the host credits itself with its share, and sends the owner a **receipt**.
   Whoever finishes a job sends a **notice** to each other host whose work was kept, and each of
   those then credits itself and sends its own receipt.

Every message is sent again until it's acknowledged. The rules are in src/rules/, and NOTES.md
has the finer points.

If a scenario has `saves_every` anywhere, the report has one more table:

    Saved work, by owner
    Cooperative  Resumed  Work kept  Time resuming
    A                  1        20m             1m

Resumed counts the runs that began with saved work, and Work kept adds up the saved work with which
each job began its last run. Time resuming includes any that an eviction cut short.

**Beware of slow or lossy networks.** A host holds all of its spare machines for one requester until
that one answers. With delays near a minute, a requester that's owed little can wait hours while
machines run nothing. Heavy loss does the same even when delays are short, since the machines stay
held while a lost offer or answer is sent again. In the scenario under item 4 of REVIEWS.md, the
host has machines to spare, and X's mean wait is 3s. With a `max_delay` of 3s, it's over a minute at
60% loss, and over 13 hours at 90%.

## What's proved, and what's tested

### Proved

These hold for every scenario, however packets are lost, repeated or reordered. The numbers are
those of the rules in NOTES.md. A *step* is all that one node does in one second. A host's *share*
of a job is the saved work that was kept from there, plus the rest of the job if it finished there.

The proofs don't show that a run ends, or that it ends without a panic. Nor do they show that a node
uses the right times: when a job is submitted, when it starts, and when it's evicted. So rules 9 to
12 are proved for the times that the node uses, and those times are only tested.

1. **Local work comes first.** After each step, if a node has a job waiting at home, all of its
   machines are running its own jobs, and it's asking each partner that the job may go to. This says
   nothing of a job that's away. That a node never treats its own job as a guest is only tested.
2. **Limits are kept.** Running jobs and held machines never outnumber the machines that the
   scenario gives a cooperative. Guests and held machines never outnumber its lending limit.
3. **The one that's owed most goes first.** A host forgets no request. When it offers a spare
   machine, or gives one to a displaced guest, its tallies show nobody else waiting who is owed
   more. No machine is spare when a guest is sent home, or after a step that leaves anyone waiting.
   But a held machine doesn't count as spare, though it runs nothing. That every held machine is
   really offered, and that the requester then uses it, is only tested.
4. **A share is credited once.** Whoever finishes a job sends one notice to each other host that has
   a share. A host sends the owner one receipt, for its share, when it finishes the job or reads the
   notice. No other notice or receipt is sent. A node's tallies have just the receipts that it sent
   or that reached it, and each tally counts a job once.
5. **Tallies agree.** When a run ends, each host's tally equals the owner's, job by job.
6. **Exclusions are obeyed.** A job is never sent to, and never reaches, a cooperative that the
   scenario excludes for it. Each cooperative has just the jobs that the scenario asks for, and
   nothing about a job changes as it travels, except its saved work and its count of evictions.
7. **No job is lost or repeated.** Messages from one node to another are delivered in order, and at
   most once. Between any two steps, each submitted job is in exactly one place: at a node, on its
   way to one, or finished. When a run ends, every message has been delivered, and every job has
   finished once.
8. **The owner is asked before a job goes onward.** A guest only goes onward if its owner has
   answered "no room" to a question asked since the guest last lost a machine. An answer that no
   guest is waiting for changes nothing. An owner says "no room" just when all of its machines are
   running its own jobs, and answering reserves and evicts nothing. That the question is sent and
   answered, and that the guest then goes home or onward, is only tested.
9. **Credits add up.** When a run ends, each host's tally has just its share of each job, and a
   job's shares, plus its work at home, come to its `takes`. No job is in either side's tally before
   it has finished.
10. **Saved work never shrinks, and is real.** A job starts with none, and only an eviction adds to
    it. What's added goes to that host's share, and is no more than the job's time on that machine,
    less resuming. That an evicted job keeps all of the work up to its last save is only tested.
11. **The host's `lets_finish` decides.** Each node goes by the one that the scenario gives its own
    cooperative. A guest that's nearly done can still be evicted, but only if all of the host's
    other guests are nearly done too. Apart from sparing those, local work evicts the guest with the
    least unsaved work.
12. **After three evictions in a row that save nothing, a job runs only at home.** Its count starts
    at zero. An eviction that adds no saved work adds one to it, an eviction that adds some clears
    it, and nothing else changes it. At three, the job leaves its host in that step. From then on
    it's never sent anywhere but home, and never runs as a guest. That its owner isn't questioned,
    and that no host is asked for its sake, is only tested.
13. **The host that's owed least is answered first.** In each step, a node answers every offer that
    it reads, once. It answers none before one from a host that it owes less, by its tallies at the
    end of that step. The order of hosts that are owed the same, and which jobs fill an offer, are
    only tested.

It's also proved that a scenario with more than 5,000,000 jobs is refused.

The proofs begin with what the JSON library decodes, and end with the nodes' state and the tallies
that a run returns, so they don't cover the printed report. `stet prove --list-claims` lists the
claims, and src/proofs/ has the longer arguments.

### Only tested

- That runs end, with no panic, and that a node acts at the right second.
- Rules 1 to 13 as they look from outside. An auditor (src/audit.tests) keeps its own
  books from the packets and events of generated runs, and checks them and the node's ledger after
  each step. It can't see held machines, and checks at the end that all jobs and receipts got
  through, and that the waits and the figures on lost and saved work match its own.
- The finer rules in NOTES.md on how nodes behave, such as oldest job first, ties between
  requesters, hosts or guests, which machine local work takes, the order of notices, and when a
  displaced guest goes home. A plain model (src/model.tests) has to give the same events and packets
  as each node, at each step of generated runs. Those runs have up to five cooperatives, with up to
  four machines each. The folders in test/ have whole runs, and what each has to print.
- That a `lets_finish` of 0s changes nothing that's printed.
- Rule 14, that a cooperative's jobs are submitted at the same times whoever else is listed.
- That hosts that are alike earn the same, to within one job, when guests come one at a time.
- Reading JSON, the messages for a bad scenario, the network's rates and delays, the options, the
  waiting times, the report and the trace. test/run.sh runs the built program on 5,000,000 jobs.

### Checked at run time

A job takes at least a second and doesn't exclude its owner. Its saved work is less than its
`takes`, and none of it is its owner's share. A run isn't evicted before it starts, and an offer is
answered only once. A bug that broke one of these would stop the program with exit code 101.
