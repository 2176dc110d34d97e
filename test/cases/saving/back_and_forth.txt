# A host's runs of one job make one share and one receipt.
$ buildpool -
Finished 26 jobs in 1d 5m, with seed 1.

Waiting times, in the pool and if each had worked alone
Cooperative  Jobs     Mean  Mean alone  Longest  Longest alone
A               2  20m 32s         12h   41m 4s    23h 59m 59s
B              12       0s          0s       0s             0s
C              12       0s          0s       0s             0s

Help in machine time, and guest jobs that lost their machine, by owner
Cooperative   Given  Received      Balance  Sent onward  Sent home  Work lost
A                0s        4h      owes 4h            4          0    36m 41s
B            2h 20m        0s  owed 2h 20m            0          0         0s
C            1h 40m        0s  owed 1h 40m            0          0         0s

Saved work, by owner
Cooperative  Resumed  Work kept  Time resuming
A                  4     3h 20m             4m
B                  0         0s             0s
C                  0         0s             0s

Private tallies, which all agree
Host  Owner      Host's tally     Owner's tally
B     A      2h 20m for 1 job  2h 20m for 1 job
C     A      1h 40m for 1 job  1h 40m for 1 job

Network, counting retries
Packets   Sent  Lost  Repeated
Receipts     2     0         0
Others      76     0         0
