# A cooperative with no jobs and no partners gets a report.
$ buildpool -
Finished 0 jobs in 0s, with seed 1.

Waiting times, in the pool and if each had worked alone
Cooperative  Jobs  Mean  Mean alone  Longest  Longest alone
A               0     -           -        -              -

Help in machine time, and guest jobs that lost their machine, by owner
Cooperative  Given  Received  Balance  Sent onward  Sent home  Work lost
A               0s        0s     even            0          0         0s

No guest job finished, so the tallies are empty.

Network, counting retries
Packets   Sent  Lost  Repeated
Receipts     0     0         0
Others       0     0         0
