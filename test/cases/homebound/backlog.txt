# A long job isn't sent out and evicted for as long as its owner has a backlog.
$ buildpool -
Finished 176 jobs in 23h 1m 1s, with seed 1.

Waiting times, in the pool and if each had worked alone
Cooperative  Jobs        Mean   Mean alone     Longest  Longest alone
A             152  8h 32m 12s  14h 23m 32s  15h 31m 8s  1d 2h 59m 59s
B              24          0s           0s          0s             0s

Help in machine time, and guest jobs that lost their machine, by owner
Cooperative    Given  Received       Balance  Sent onward  Sent home  Work lost
A                 0s   11h 30m  owes 11h 30m            0         16   4h 8m 2s
B            11h 30m        0s  owed 11h 30m            0          0         0s

Private tallies, which all agree
Host  Owner         Host's tally        Owner's tally
B     A      11h 30m for 69 jobs  11h 30m for 69 jobs

Network, counting retries
Packets   Sent  Lost  Repeated
Receipts    69     0         0
Others     447     0         0
