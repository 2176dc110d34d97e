# A host asks in an owner's name as it reads "no room", before it answers that second's offers.
$ buildpool - --trace
[0s] C submits C#1
[0s] C starts C#1
[0s] A submits A#1
[0s] A submits A#2
[0s] A starts A#1
[0s] A asks C for machines
[0s] A asks B for machines
[1s] B offers A 1 machine
[2s] A sends A#2 to B
[3s] B starts A#2
[5m] C finishes C#1
[5m] C offers A 1 machine
[5m 1s] A declines C's offer
[10m] B submits B#1
[10m] B submits B#2
[10m] B evicts A#2
[10m] B asks A if it has room for A#2
[10m] B starts B#1
[10m] B asks C for machines
[10m] B asks A for machines
[10m 1s] C offers B 1 machine
[10m 1s] A tells B that it has no room for A#2
[10m 2s] B asks C for machines, for a job of A's
[10m 2s] B sends B#2 to C
[10m 3s] C starts B#2
[10m 9s] B sends A#2 home
[10m 10s] A asks C for machines
[30m] B finishes B#1
[30m] B offers A 1 machine
[30m 1s] A sends A#2 to B
[30m 2s] B starts A#2
[30m 3s] C finishes B#2
[30m 3s] C offers B 1 machine, for a job of A's
[30m 4s] B has C's receipt for B#2: 20m
[30m 4s] B declines C's offer
[30m 5s] C offers A 1 machine
[30m 6s] A declines C's offer
[30m 7s] C offers B 1 machine
[30m 8s] B declines C's offer
[1h 30m 2s] B finishes A#2
[1h 30m 2s] B offers A 1 machine
[1h 30m 3s] A has B's receipt for A#2: 1h
[1h 30m 3s] A declines B's offer
[3h] A finishes A#1

Finished 5 jobs in 3h, with seed 1.

Waiting times, in the pool and if each had worked alone
Cooperative  Jobs    Mean  Mean alone  Longest  Longest alone
C               1      0s          0s       0s             0s
A               2  15m 1s      1h 30m   30m 2s             3h
B               2      2s         10m       3s            20m

Help in machine time, and guest jobs that lost their machine, by owner
Cooperative  Given  Received   Balance  Sent onward  Sent home  Work lost
C              20m        0s  owed 20m            0          0         0s
A               0s        1h   owes 1h            0          1     9m 57s
B               1h       20m  owed 40m            0          0         0s

Private tallies, which all agree
Host  Owner   Host's tally  Owner's tally
C     B      20m for 1 job  20m for 1 job
B     A       1h for 1 job   1h for 1 job

Network, counting retries
Packets   Sent  Lost  Repeated
Receipts     2     0         0
Others      52     0         0
