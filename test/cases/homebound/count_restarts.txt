# An eviction that adds saved work starts the count again.
$ buildpool -
Finished 7 jobs in 3h, with seed 1.

Waiting times, in the pool and if each had worked alone
Cooperative  Jobs   Mean  Mean alone  Longest  Longest alone
A               2  8m 1s      1h 30m   16m 2s             3h
B               5     0s          0s       0s             0s

Help in machine time, and guest jobs that lost their machine, by owner
Cooperative  Given  Received  Balance  Sent onward  Sent home  Work lost
A               0s        1h  owes 1h            0          5    10m 49s
B               1h        0s  owed 1h            0          0         0s

Saved work, by owner
Cooperative  Resumed  Work kept  Time resuming
A                  3        10m             0s
B                  0         0s             0s

Private tallies, which all agree
Host  Owner  Host's tally  Owner's tally
B     A      1h for 1 job   1h for 1 job

Network, counting retries
Packets   Sent  Lost  Repeated
Receipts     1     0         0
Others      41     0         0
