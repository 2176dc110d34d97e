# Offers are ranked by tallies that have all of that second's receipts.
$ buildpool - --trace
[0s] A submits A#1
[0s] A submits A#2
[0s] A starts A#1
[0s] A asks B for machines
[0s] A asks C for machines
[1s] B offers A 1 machine
[1s] C offers A 1 machine
[2s] A sends A#2 to B
[2s] A declines C's offer
[3s] B starts A#2
[10m 3s] B finishes A#2
[10m 3s] B offers A 1 machine
[10m 4s] A has B's receipt for A#2: 10m
[10m 4s] A declines B's offer
[20m] A submits A#3
[20m] A asks B for machines
[20m] A asks C for machines
[20m 1s] B offers A 1 machine
[20m 1s] C offers A 1 machine
[20m 2s] A sends A#3 to C
[20m 2s] A declines B's offer
[20m 3s] C starts A#3
[32m 2s] A submits A#4
[32m 2s] A asks B for machines
[32m 3s] B offers A 1 machine
[32m 3s] C finishes A#3
[32m 3s] C offers A 1 machine
[32m 4s] A has C's receipt for A#3: 12m
[32m 4s] A sends A#4 to B
[32m 4s] A declines C's offer
[32m 5s] B starts A#4
[37m 5s] B finishes A#4
[37m 5s] B offers A 1 machine
[37m 6s] A has B's receipt for A#4: 5m
[37m 6s] A declines B's offer
[3h] A finishes A#1

Finished 4 jobs in 3h, with seed 1.

Waiting times, in the pool and if each had worked alone
Cooperative  Jobs  Mean  Mean alone  Longest  Longest alone
A               4    2s      2h 10m       3s             3h
B               0     -           -        -              -
C               0     -           -        -              -

Help in machine time, and guest jobs that lost their machine, by owner
Cooperative  Given  Received   Balance  Sent onward  Sent home  Work lost
A               0s       27m  owes 27m            0          0         0s
B              15m        0s  owed 15m            0          0         0s
C              12m        0s  owed 12m            0          0         0s

Private tallies, which all agree
Host  Owner    Host's tally   Owner's tally
B     A      15m for 2 jobs  15m for 2 jobs
C     A       12m for 1 job   12m for 1 job

Network, counting retries
Packets   Sent  Lost  Repeated
Receipts     3     0         0
Others      45     0         0
