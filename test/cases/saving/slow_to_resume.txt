# A small save doesn't count, and an eviction can cut resuming short.
$ buildpool - --trace
[0s] A submits A#1
[0s] A submits A#2
[0s] A starts A#1
[0s] A asks B for machines
[1s] B offers A 1 machine
[2s] A sends A#2 to B
[3s] B starts A#2
[14m] B submits B#1
[14m] B evicts A#2
[14m] B starts B#1
[14m] B sends A#2 home
[15m] B finishes B#1
[15m] B offers A 1 machine
[15m 1s] A sends A#2 to B
[15m 2s] B starts A#2
[33m] B submits B#2
[33m] B evicts A#2, with 15m saved
[33m] B starts B#2
[33m] B sends A#2 home
[34m] B finishes B#2
[34m] B offers A 1 machine
[34m 1s] A sends A#2 to B
[34m 2s] B resumes A#2 from 15m
[40m] B submits B#3
[40m] B evicts A#2, with 15m saved
[40m] B starts B#3
[40m] B sends A#2 home
[41m] B finishes B#3
[41m] B offers A 1 machine
[41m 1s] A sends A#2 to B
[41m 2s] B resumes A#2 from 15m
[1h 36m 2s] B finishes A#2
[1h 36m 2s] B offers A 1 machine
[1h 36m 3s] A has B's receipt for A#2: 1h
[1h 36m 3s] A declines B's offer
[5h] A finishes A#1

Finished 5 jobs in 5h, with seed 1.

Waiting times, in the pool and if each had worked alone
Cooperative  Jobs    Mean  Mean alone  Longest  Longest alone
A               2  18m 1s      2h 30m   36m 2s             5h
B               3      0s          0s       0s             0s

Help in machine time, and guest jobs that lost their machine, by owner
Cooperative  Given  Received  Balance  Sent onward  Sent home  Work lost
A               0s        1h  owes 1h            0          3    16m 55s
B               1h        0s  owed 1h            0          0         0s

Saved work, by owner
Cooperative  Resumed  Work kept  Time resuming
A                  2        15m        15m 58s
B                  0         0s             0s

Private tallies, which all agree
Host  Owner  Host's tally  Owner's tally
B     A      1h for 1 job   1h for 1 job

Network, counting retries
Packets   Sent  Lost  Repeated
Receipts     1     0         0
Others      29     0         0
