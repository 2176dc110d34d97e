# Of two requesters that are owed the same, the one that asked first is served first.
$ buildpool - --trace
[0s] H submits H#1
[0s] H starts H#1
[0s] A submits A#1
[0s] A starts A#1
[0s] B submits B#1
[0s] B starts B#1
[1m] B submits B#2
[1m] B asks H for machines
[2m] A submits A#2
[2m] A asks H for machines
[10m] H finishes H#1
[10m] H offers B 1 machine
[10m 1s] B sends B#2 to H
[10m 2s] H starts B#2
[15m 2s] H finishes B#2
[15m 2s] H offers A 1 machine
[15m 3s] A sends A#2 to H
[15m 3s] B has H's receipt for B#2: 5m
[15m 4s] H starts A#2
[20m 4s] H finishes A#2
[20m 4s] H offers B 1 machine
[20m 5s] A has H's receipt for A#2: 5m
[20m 5s] B declines H's offer
[20m 6s] H offers A 1 machine
[20m 7s] A declines H's offer
[1h] A finishes A#1
[1h] B finishes B#1

Finished 5 jobs in 1h, with seed 1.

Waiting times, in the pool and if each had worked alone
Cooperative  Jobs    Mean  Mean alone  Longest  Longest alone
H               1      0s          0s       0s             0s
A               2  6m 32s         29m   13m 4s            58m
B               2  4m 31s     29m 30s    9m 2s            59m

Help in machine time, and guest jobs that lost their machine, by owner
Cooperative  Given  Received   Balance  Sent onward  Sent home  Work lost
H              10m        0s  owed 10m            0          0         0s
A               0s        5m   owes 5m            0          0         0s
B               0s        5m   owes 5m            0          0         0s

Private tallies, which all agree
Host  Owner  Host's tally  Owner's tally
H     A      5m for 1 job   5m for 1 job
H     B      5m for 1 job   5m for 1 job

Network, counting retries
Packets   Sent  Lost  Repeated
Receipts     2     0         0
Others      22     0         0
