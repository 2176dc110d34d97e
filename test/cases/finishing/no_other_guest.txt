# A host's only guest is evicted even a second from its end.
$ buildpool -
Finished 3 jobs in 6h 3s, with seed 1.

Waiting times, in the pool and if each had worked alone
Cooperative  Jobs       Mean  Mean alone  Longest  Longest alone
A               2  1h 30m 2s      1h 30m    3h 3s             3h
B               1         0s          0s       0s             0s

Help in machine time, and guest jobs that lost their machine, by owner
Cooperative  Given  Received  Balance  Sent onward  Sent home   Work lost
A               0s        0s     even            0          1  2h 59m 59s
B               0s        0s     even            0          0          0s

No guest job finished, so the tallies are empty.

Network, counting retries
Packets   Sent  Lost  Repeated
Receipts     0     0         0
Others      12     0         0
