# A job resumes at another host, and both hosts are credited.
$ buildpool - --trace
[0s] A submits A#1
[0s] A submits A#2
[0s] A starts A#1
[0s] A asks B for machines
[0s] A asks C for machines
[0s] C submits C#1
[0s] C starts C#1
[1s] B offers A 1 machine
[2s] A sends A#2 to B
[3s] B starts A#2
[5m] C finishes C#1
[5m] C offers A 1 machine
[5m 1s] A declines C's offer
[25m] B submits B#1
[25m] B evicts A#2, with 20m saved
[25m] B asks A if it has room for A#2
[25m] B starts B#1
[25m 1s] A tells B that it has no room for A#2
[25m 2s] B asks C for machines, for a job of A's
[25m 3s] C offers B 1 machine, for a job of A's
[25m 4s] B sends A#2 onward to C
[25m 5s] C resumes A#2 from 20m
[1h 6m 5s] C finishes A#2
[1h 6m 5s] C tells B that A#2 has finished
[1h 6m 5s] C offers B 1 machine, for a job of A's
[1h 6m 6s] A has C's receipt for A#2: 40m
[1h 6m 6s] B declines C's offer
[1h 6m 7s] A has B's receipt for A#2: 20m
[2h 25m] B finishes B#1
[2h 25m] B offers A 1 machine
[2h 25m 1s] A declines B's offer
[3h] A finishes A#1

Finished 4 jobs in 3h, with seed 1.

Waiting times, in the pool and if each had worked alone
Cooperative  Jobs   Mean  Mean alone  Longest  Longest alone
A               2  3m 3s      1h 30m    6m 5s             3h
B               1     0s          0s       0s             0s
C               1     0s          0s       0s             0s

Help in machine time, and guest jobs that lost their machine, by owner
Cooperative  Given  Received   Balance  Sent onward  Sent home  Work lost
A               0s        1h   owes 1h            1          0     4m 57s
B              20m        0s  owed 20m            0          0         0s
C              40m        0s  owed 40m            0          0         0s

Saved work, by owner
Cooperative  Resumed  Work kept  Time resuming
A                  1        20m             1m
B                  0         0s             0s
C                  0         0s             0s

Private tallies, which all agree
Host  Owner   Host's tally  Owner's tally
B     A      20m for 1 job  20m for 1 job
C     A      40m for 1 job  40m for 1 job

Network, counting retries
Packets   Sent  Lost  Repeated
Receipts     2     0         0
Others      34     0         0
