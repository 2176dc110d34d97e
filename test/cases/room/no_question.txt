# A guest that excludes every other host goes home with no question.
$ buildpool - --trace
[0s] A submits A#1
[0s] A submits A#2
[0s] A starts A#1
[0s] A asks B for machines
[1s] B offers A 1 machine
[2s] A sends A#2 to B
[3s] B starts A#2
[10m] A finishes A#1
[30m] B submits B#1
[30m] B evicts A#2
[30m] B starts B#1
[30m] B sends A#2 home
[30m 1s] A starts A#2
[35m] B finishes B#1
[35m] B offers A 1 machine
[35m 1s] A declines B's offer
[1h 30m 1s] A finishes A#2

Finished 3 jobs in 1h 30m 1s, with seed 1.

Waiting times, in the pool and if each had worked alone
Cooperative  Jobs    Mean  Mean alone  Longest  Longest alone
A               2  15m 1s          5m   30m 1s            10m
B               1      0s          0s       0s             0s
C               0       -           -        -              -

Help in machine time, and guest jobs that lost their machine, by owner
Cooperative  Given  Received  Balance  Sent onward  Sent home  Work lost
A               0s        0s     even            0          1    29m 57s
B               0s        0s     even            0          0         0s
C               0s        0s     even            0          0         0s

No guest job finished, so the tallies are empty.

Network, counting retries
Packets   Sent  Lost  Repeated
Receipts     0     0         0
Others      12     0         0
