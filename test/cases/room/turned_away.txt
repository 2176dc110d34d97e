# A guest is turned away and sent home, if local work took the machine that was held for it.
$ buildpool - --trace
[0s] A submits A#1
[0s] A submits A#2
[0s] A starts A#1
[0s] A asks B for machines
[1s] B offers A 1 machine
[2s] A sends A#2 to B
[2s] B submits B#1
[2s] B starts B#1
[3s] B no longer holds a machine for A#2
[3s] B sends A#2 home
[1m] A finishes A#1
[1m] A starts A#2
[2m] A finishes A#2
[1h 2s] B finishes B#1
[1h 2s] B offers A 1 machine
[1h 3s] A declines B's offer

Finished 3 jobs in 1h 2s, with seed 1.

Waiting times, in the pool and if each had worked alone
Cooperative  Jobs  Mean  Mean alone  Longest  Longest alone
A               2   30s         30s       1m             1m
B               1    0s          0s       0s             0s

Help in machine time, and guest jobs that lost their machine, by owner
Cooperative  Given  Received  Balance  Sent onward  Sent home  Work lost
A               0s        0s     even            0          1         0s
B               0s        0s     even            0          0         0s

No guest job finished, so the tallies are empty.

Network, counting retries
Packets   Sent  Lost  Repeated
Receipts     0     0         0
Others      12     0         0
