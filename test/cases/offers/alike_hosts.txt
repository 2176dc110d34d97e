# Two hosts that are alike get as many guests, whichever is listed first.
$ buildpool -
Finished 141 jobs in 2d 4h 49s, with seed 1.

Waiting times, in the pool and if each had worked alone
Cooperative  Jobs       Mean   Mean alone     Longest  Longest alone
A              21         3s  14h 21m 54s          3s            23h
B              60  1h 54m 5s       2h 25m      3h 50m         4h 50m
C              60  1h 56m 5s       2h 25m  3h 50m 49s         4h 50m

Help in machine time, and guest jobs that lost their machine, by owner
Cooperative   Given  Received   Balance  Sent onward  Sent home  Work lost
A                4h    3h 20m  owed 40m            0          0         0s
B            1h 40m        2h  owes 20m            0          0         0s
C            1h 40m        2h  owes 20m            0          0         0s

Private tallies, which all agree
Host  Owner        Host's tally       Owner's tally
A     B          2h for 12 jobs      2h for 12 jobs
A     C          2h for 12 jobs      2h for 12 jobs
B     A      1h 40m for 10 jobs  1h 40m for 10 jobs
C     A      1h 40m for 10 jobs  1h 40m for 10 jobs

Network, counting retries
Packets   Sent  Lost  Repeated
Receipts    44     0         0
Others     392     0         0
