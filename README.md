# buildpool

buildpool shows what would happen if several cooperatives lent each other their idle build machines,
with no central authority. You describe each cooperative's machines and jobs. It simulates them with
and without the pool, and reports how long the jobs waited and who helped whom.

Each cooperative runs a *node*, which keeps private tallies of favors. A node offers its spare
machines to the requester that it owes the most, and takes them back the moment its own work
returns. A job that runs away from home is a *guest*. The cooperative that runs it is its *host*,
and the one that submitted it is its *owner*. The network between the nodes can lose, repeat and
reorder packets.

## Running it

Build the program, and give it a scenario. This one has five cooperatives, each with a busy week:

    stet build
    tmp/main scenarios/month.json

It prints a report that begins like this:

    Finished 12,000 jobs in 28d 9m 32s, with seed 1.

    Waiting times, in the pool and if each had worked alone
    Cooperative  Jobs     Mean     Mean alone    Longest   Longest alone
    Hornero      2300       7s        14m 47s    25m 13s       2h 35m 1s
    Ceibo        1900       5s        31m 26s    31m 55s      2h 42m 20s
    Ñandú        3400      20s     3h 52m 23s    46m 39s      17h 52m 9s
    Yerba        2200   2m 24s  3d 5h 53m 38s    37m 19s  8d 10h 13m 24s
    Tero         2200  12m 11s  3d 7h 50m 11s  1h 39m 3s    8d 11h 8m 6s

    Help in machine time, and guest jobs that lost their machine, by owner
    Cooperative        Given     Received           Balance  Sent onward  Sent home      Work lost
    Hornero      18d 11h 30m   5d 13h 30m      owed 12d 22h           11          9         3h 37m
    Ceibo        13d 23h 20m    5d 6h 34m   owed 8d 16h 46m            6          8      2h 8m 15s
    Ñandú         19d 9h 12m  10d 13h 40m   owed 8d 19h 32m           13         38     15h 8m 26s
    Yerba          5d 7h 32m      18d 10m  owes 12d 16h 38m           13        145    18h 50m 37s
    Tero                  0s  17d 17h 40m  owes 17d 17h 40m           57        227  1d 4h 18m 55s

The same scenario and seed always give the same report. `--seed`, `--loss` and `--repeat` override
the scenario's values, and `--trace` prints what each node does before the report. A file name of
`-` reads the scenario from standard input.

    tmp/main scenarios/month.json --loss 60 --seed 7   # another month, on a bad network
    tmp/main scenarios/detour.json --trace             # follow one guest, step by step

The exit code is 1 for a mistake in the scenario, 2 for a bad option or a file that can't be read, 3
if output was lost, and 141 if its reader went away. If memory runs out, it's 102, with a stack
trace.

## Reading the report

The first line says how many jobs there were, and when the last one finished. Up to five tables
follow it.

**Waiting times** shows what the pool is worth to each cooperative. A job's wait is the time from
its submission to its finish, less the time that the job itself takes. So it includes travel,
resuming, and any work that was lost to an eviction. The "alone" columns are for the same jobs with
no pool. Above, Yerba's mean wait falls from over three days to under three minutes. Tero has the
same machines and the same busy week, but it never lends, so it's served second.

**Help** shows the machine time that each cooperative gave to others' jobs, the time that it
received for its own, and the difference. The last three columns are about its own jobs that lost a
machine while they were guests. They give how often a host sent one onward to another host, how
often it sent one home, and how much work had to be done again.

**Saved work** only appears if the scenario has `saves_every` somewhere. Resumed counts the runs
that began with saved work, and Work kept adds up the saved work with which each job began its last
run. Time resuming includes any that an eviction cut short.

**Private tallies** has a row for each host and each owner that it helped. The two keep their own
records of that help, and the title says whether they all agree.

**Network** counts the packets that were sent, lost and repeated, including retries. Receipts have
their own row. Every other message, and every acknowledgment, counts under Others.

## Writing a scenario

A scenario is a JSON file like this one:

```json
{
  "seed": 1,
  "network": {"loss_percent": 10, "repeat_percent": 5, "min_delay": "1s", "max_delay": "3s"},
  "cooperatives": [
    {"name": "Hornero", "machines": 2, "lending_limit": 1, "excludes": ["Tero"], "jobs": [
      {"at": "0s", "over": "5d", "count": 500, "takes": "30m"},
      {"at": "2d", "takes": "2h", "excludes": ["Ceibo"], "saves_every": "10m", "resume_takes": "1m"}
    ]},
    {"name": "Ceibo", "machines": 3, "lending_limit": 2},
    {"name": "Tero", "machines": 2, "lending_limit": 2}
  ]
}
```

- `machines` is from 1 to 2^56, and `lending_limit` is the most of them that are lent at one time.
- An entry in `jobs` is `count` jobs (1 by default). Each needs one machine for `takes`, and is
  submitted at a random time from `at` to `at` + `over` (exactly `at` by default). Those times
  depend only on the seed, and on the cooperative's own name and entries. So you can compare a pool
  with and without a member, and the others' jobs stay as they were.
- A scenario has at most 5,000,000 jobs in all.
- `excludes` names the cooperatives that all of an owner's jobs, or one entry's, must never visit.
- `saves_every` is how often a job saves its work. It's at least 1s, and by default a job never
  saves. `resume_takes` (0s by default) is how long it takes to pick up from a save. A cooperative
  may give either, for those of its entries that don't.
- `lets_finish` (0s by default) is given by a cooperative, for the guests on its own machines. One
  with at most that long to go, resuming included, is *nearly done*, and local work evicts another
  guest instead, if there is one.
- Times are whole seconds, up to 100 years, written as in `90s`, `1h30m` or `2w`.
- `seed` and `network` are optional. By default the seed is 1, and the network has no faults and a
  delay of 1s. The loss is at most 99%.

## Warnings

**The pool can be worse than working alone.** A job that's away isn't called back when a machine
comes free at home. Suppose that a 3h job is sent out because its owner's machine is busy for 10s,
and is evicted just before it ends. It has then waited 3h, where alone it would have waited 10s.

**A nearly done guest can still be evicted.** Local work never waits for a guest, so if the host has
no other, it evicts that one even a second from its end.

**Sparing a nearly done guest can cost another guest far more.** The two losses aren't weighed
against each other. A host will spare a guest that has run for 2m, and evict one that loses 9h.

**Long guests can shut out a cooperative that's owed.** Nothing limits a debt or a guest's length,
and a guest is never evicted for another. So a cooperative that never lends can borrow without end.
If it asks first, it can keep a host's machines for a week, while one that the host owes gets none.

**A slow or lossy network wastes machines.** A host holds all of its spare machines for one
requester until that one answers, and they run nothing while an offer or an answer is on its way or
being sent again. In scenarios/lossy.json, the host has more than three times the machines that are
needed, and no delay is over 3s:

    tmp/main scenarios/lossy.json             # X's mean wait is 6s
    tmp/main scenarios/lossy.json --loss 60   # it's 1m 27s
    tmp/main scenarios/lossy.json --loss 90   # it's 13h 21m 52s

With no loss, but a delay of a minute, that wait is over four hours.

**Large scenarios can take minutes.** The program is made for several cooperatives.

- A month of 30 cooperatives takes about a second, but 100 take 20s, and 300 take minutes.
- Hundreds of machines can take minutes. Five cooperatives with 500 machines and 1,000,000 jobs each
  took about 150s. Thousands of different lists of exclusions are slow too.
- A loss of 99% is slow, since each message is sent about 10,000 times. A week of 55,000 jobs at
  three cooperatives took about 130s.
- Jobs are kept in memory. 5,000,000 take about 1.3 GB if they all wait at once, or more if they
  have long lists of exclusions.

## How the nodes work

1. A node with waiting jobs **asks** each cooperative that they may go to.
2. A host with spare machines holds them, and **offers** them to the requester that it owes the
   most.
3. The requester **answers** with jobs. What it doesn't use is offered to the next. If several
   offers arrive in one second, it begins with the host that it owes the least, so hosts that are
   alike take turns at earning credit.
4. If local work must evict a guest, it takes the one with the least to lose, passing over those
   that are nearly done if it can. That guest keeps its work up to its last **save**, and resumes
   from there wherever it runs next.
5. If local work displaces a guest, the host asks the owner whether it has **room**. If it has, the
   guest goes **home**. If not, the host asks the others in the owner's name, and the guest goes
   **onward** if one of them offers, or home if no machine turns up soon. Until it leaves, it's
   ranked with the requesters for the host's own machines.
6. After three evictions in a row that add nothing to its saved work, a job is **homebound**. It
   goes home at once, and waits in its old place for one of its owner's machines, while newer jobs
   go out.
7. When a guest finishes, the host credits itself with its share, and sends the owner a **receipt**.
   Whoever finishes a job sends a **notice** to each other host whose work was kept, and each of
   those then credits itself and sends its own receipt.

Every message is sent again until it's acknowledged. NOTES.md has the finer points.

In the code, start with `Node.step` in src/node.stet, which applies the rules in order. They're in
src/rules/, with a file for each subject, and src/simulation.stet drives the nodes. To add a whole
run to the tests, put its scenario and its output in test/cases/, as src/main.tests describes.

## What's proved

The compiler proves these for every scenario, however packets are lost, repeated or reordered. The
numbers are those of the rules in NOTES.md. A *step* is all that one node does in one second. A
host's *share* of a job is the saved work that was kept from there, plus the rest of the job if it
finished there.

1. **Local work comes first.** After each step, if a node has a job waiting at home, all of its
   machines are running its own jobs, and it's asking each partner that the job may go to.
2. **Limits are kept.** Running jobs and held machines never outnumber the machines that the
   scenario gives a cooperative. Guests and held machines never outnumber its lending limit.
3. **The one that's owed most goes first.** A host forgets no request. When it offers a spare
   machine, or gives one to a displaced guest, its tallies show nobody else waiting who is owed
   more. No machine is spare when a guest is sent home, or after a step that leaves anyone waiting.
   A held machine doesn't count as spare, though it runs nothing.
4. **A share is credited once.** Whoever finishes a job sends one notice to each other host that has
   a share. A host sends the owner one receipt, for its share, when it finishes the job or reads the
   notice. No other notice or receipt is sent. A node's tallies have just the receipts that it sent
   or that reached it, and each tally counts a job once.
5. **Tallies agree.** When a run ends, each host's tally equals the owner's, job by job.
6. **Exclusions are obeyed.** A job is never sent to, and never reaches, a cooperative that the
   scenario excludes for it. Each cooperative has just the jobs that the scenario asks for, and
   nothing about a job changes as it travels, except its saved work and its count of evictions.
7. **No job is lost or repeated.** Messages from one node to another are delivered in order, and at
   most once. Between any two steps, each submitted job is in exactly one place: at a node, on its
   way to one, or finished. When a run ends, every message has been delivered, and every job has
   finished once.
8. **The owner is asked before a job goes onward.** A guest only goes onward if its owner has
   answered "no room" to a question asked since the guest last lost a machine. An answer that no
   guest is waiting for changes nothing. An owner says "no room" just when all of its machines are
   running its own jobs, and answering reserves and evicts nothing.
9. **Credits add up.** When a run ends, each host's tally has just its share of each job, and a
   job's shares, plus its work at home, come to its `takes`. No job is in either side's tally before
   it has finished.
10. **Saved work never shrinks, and is real.** A job starts with none, and only an eviction adds to
    it. What's added goes to that host's share, and is no more than the job's time on that machine,
    less resuming.
11. **The host's `lets_finish` decides.** Each node goes by the one that the scenario gives its own
    cooperative. A guest that's nearly done can still be evicted, but only if all of the host's
    other guests are nearly done too. Apart from sparing those, local work evicts the guest with the
    least unsaved work.
12. **After three evictions in a row that save nothing, a job runs only at home.** Its count starts
    at zero. An eviction that adds no saved work adds one to it, an eviction that adds some clears
    it, and nothing else changes it. At three, the job leaves its host in that step. From then on
    it's never sent anywhere but home, and never runs as a guest.
13. **The host that's owed least is answered first.** In each step, a node answers every offer that
    it reads, once. It answers none before one from a host that it owes less, by its tallies at the
    end of that step.

It's also proved that a scenario with more than 5,000,000 jobs is refused.

The proofs begin with what the JSON library decodes, and end with the nodes' state and the tallies
that a run returns. They take as given the times that a node uses, and say nothing of a run that
never ends or that panics. `stet prove --list-claims` lists the claims, and src/proofs/ has the
longer arguments.

## What's only tested

The proofs leave out these parts of the numbered rules:

- Rule 1: A node never treats its own job as a guest.
- Rule 3: Every held machine is really offered, and the requester then uses it.
- Rule 8: The question is sent and answered, and the guest then goes home or onward.
- Rules 9 to 12: A node uses the right times for when a job is submitted, starts and is evicted.
- Rule 10: An evicted job keeps all of the work up to its last save.
- Rule 12: A homebound job's owner isn't questioned, and no host is asked for its sake.
- Rule 13: Hosts that are owed the same are answered in order, and the right jobs fill an offer.
- Rule 14, all of it: A cooperative's jobs are submitted at the same times whoever else is listed.

These are only tested too:

- Runs end with no panic, and each node acts at the right second.
- Nodes follow the other rules in NOTES.md, such as oldest job first, how ties are settled, which
  machine local work takes, the order of notices, and when a displaced guest goes home.
- A `lets_finish` of 0s changes nothing that's printed.
- Hosts that are alike earn the same, to within one job, when guests come one at a time.
- The JSON and the options are read correctly, and a bad scenario gets the right message.
- The network has the rates and delays that were asked for.
- The waiting times, the report and the trace are right.

Besides each module's own tests, four kinds try whole runs:

- An auditor (src/audit.tests) keeps its own books from the packets and events of generated runs,
  and checks rules 1 to 13 and the node's ledger after each step. It can't see held machines. At the
  end it checks that all jobs and receipts got through, and that the waits and the figures on lost
  and saved work match its own.
- A plain model (src/model.tests) has to give the same events and packets as each node, at each step
  of generated runs. Those have up to five cooperatives, with up to four machines each.
- Each scenario in test/cases/ has to print exactly what's recorded beside it.
- test/run.sh runs the built program on large scenarios, of up to 5,000,000 jobs.

## What's checked as it runs

A job takes at least a second and doesn't exclude its owner. Its saved work is less than its
`takes`, and none of it is its owner's share. A run isn't evicted before it starts, and an offer is
answered only once. A bug that broke one of these would stop the program with exit code 101.
