# A lets_finish of 0s doesn't spare a guest with a second to go.
$ buildpool -
Finished 4 jobs in 3h, with seed 1.

Waiting times, in the pool and if each had worked alone
Cooperative  Jobs    Mean  Mean alone  Longest  Longest alone
A               3  3m 42s  2h 18m 20s   11m 4s         3h 55m
B               1      0s          0s       0s             0s

Help in machine time, and guest jobs that lost their machine, by owner
Cooperative   Given  Received      Balance  Sent onward  Sent home  Work lost
A                0s    1h 10m  owes 1h 10m            0          1     9m 59s
B            1h 10m        0s  owed 1h 10m            0          0         0s

Private tallies, which all agree
Host  Owner       Host's tally      Owner's tally
B     A      1h 10m for 2 jobs  1h 10m for 2 jobs

Network, counting retries
Packets   Sent  Lost  Repeated
Receipts     2     0         0
Others      24     0         0
