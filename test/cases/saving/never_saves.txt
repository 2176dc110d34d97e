# resume_takes changes nothing without saves_every.
$ buildpool -
Finished 3 jobs in 1h 30m 1s, with seed 1.

Waiting times, in the pool and if each had worked alone
Cooperative  Jobs    Mean  Mean alone  Longest  Longest alone
A               2  15m 1s          5m   30m 1s            10m
B               1      0s          0s       0s             0s

Help in machine time, and guest jobs that lost their machine, by owner
Cooperative  Given  Received  Balance  Sent onward  Sent home  Work lost
A               0s        0s     even            0          1    29m 57s
B               0s        0s     even            0          0         0s

No guest job finished, so the tallies are empty.

Network, counting retries
Packets   Sent  Lost  Repeated
Receipts     0     0         0
Others      12     0         0
