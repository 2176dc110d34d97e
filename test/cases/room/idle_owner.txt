# A guest goes home to an idle owner, and isn't passed between hosts.
$ buildpool -
Finished 26 jobs in 1d 5m, with seed 1.

Waiting times, in the pool and if each had worked alone
Cooperative  Jobs    Mean  Mean alone  Longest  Longest alone
A               2  30m 1s          5m    1h 2s         9m 59s
B              12      0s          0s       0s             0s
C              12      0s          0s       0s             0s

Help in machine time, and guest jobs that lost their machine, by owner
Cooperative  Given  Received  Balance  Sent onward  Sent home  Work lost
A               0s        0s     even            0          1    59m 56s
B               0s        0s     even            0          0         0s
C               0s        0s     even            0          0         0s

No guest job finished, so the tallies are empty.

Network, counting retries
Packets   Sent  Lost  Repeated
Receipts     0     0         0
Others      22     0         0
