# Hosts lend up to their limit or their machines, and an exclusion works one way.
$ buildpool -
Finished 9 jobs in 5h 30m 3s, with seed 1.

Waiting times, in the pool and if each had worked alone
Cooperative  Jobs     Mean  Mean alone  Longest  Longest alone
A               7  25m 46s          3h    1h 5s             6h
B               0        -           -        -              -
C               0        -           -        -              -
D               2       2s         15m       3s            30m

Help in machine time, and guest jobs that lost their machine, by owner
Cooperative  Given  Received      Balance  Sent onward  Sent home  Work lost
A              30m        5h  owes 4h 30m            0          0         0s
B               2h        0s      owed 2h            0          0         0s
C               3h        0s      owed 3h            0          0         0s
D               0s       30m     owes 30m            0          0         0s

Private tallies, which all agree
Host  Owner   Host's tally  Owner's tally
A     D      30m for 1 job  30m for 1 job
B     A      2h for 2 jobs  2h for 2 jobs
C     A      3h for 3 jobs  3h for 3 jobs

Network, counting retries
Packets   Sent  Lost  Repeated
Receipts     6     0         0
Others      40     0         0
