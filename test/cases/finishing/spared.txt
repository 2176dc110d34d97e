# A guest with just lets_finish to go is left to finish.
$ buildpool - --trace
[0s] A submits A#1
[0s] A submits A#2
[0s] A starts A#1
[0s] A asks B for machines
[1s] B offers A 2 machines
[2s] A sends A#2 to B
[3s] B starts A#2
[5m] A submits A#3
[5m] A asks B for machines
[5m 1s] B offers A 1 machine
[5m 2s] A sends A#3 to B
[5m 3s] B starts A#3
[12m 3s] B submits B#1
[12m 3s] B evicts A#2
[12m 3s] B starts B#1
[12m 3s] B sends A#2 home
[13m 3s] B finishes B#1
[13m 3s] B offers A 1 machine
[13m 4s] A sends A#2 to B
[13m 5s] B starts A#2
[15m 3s] B finishes A#3
[15m 3s] B offers A 1 machine
[15m 4s] A has B's receipt for A#3: 10m
[15m 4s] A declines B's offer
[1h 13m 5s] B finishes A#2
[1h 13m 6s] A has B's receipt for A#2: 1h
[3h] A finishes A#1

Finished 4 jobs in 3h, with seed 1.

Waiting times, in the pool and if each had worked alone
Cooperative  Jobs    Mean  Mean alone  Longest  Longest alone
A               3  4m 23s  2h 18m 20s   13m 5s         3h 55m
B               1      0s          0s       0s             0s

Help in machine time, and guest jobs that lost their machine, by owner
Cooperative   Given  Received      Balance  Sent onward  Sent home  Work lost
A                0s    1h 10m  owes 1h 10m            0          1        12m
B            1h 10m        0s  owed 1h 10m            0          0         0s

Private tallies, which all agree
Host  Owner       Host's tally      Owner's tally
B     A      1h 10m for 2 jobs  1h 10m for 2 jobs

Network, counting retries
Packets   Sent  Lost  Repeated
Receipts     2     0         0
Others      24     0         0
