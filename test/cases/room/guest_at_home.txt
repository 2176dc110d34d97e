# A machine that runs a guest counts as room.
$ buildpool - --trace
[0s] A submits A#1
[0s] A submits A#2
[0s] A starts A#1
[0s] A asks B for machines
[0s] A asks C for machines
[1s] B offers A 1 machine
[2s] A sends A#2 to B
[3s] B starts A#2
[10m] A finishes A#1
[20m] C submits C#1
[20m] C submits C#2
[20m] C starts C#1
[20m] C asks A for machines
[20m] C asks B for machines
[20m 1s] A offers C 1 machine
[20m 2s] C sends C#2 to A
[20m 3s] A starts C#2
[30m] B submits B#1
[30m] B evicts A#2
[30m] B asks A if it has room for A#2
[30m] B starts B#1
[30m 1s] A tells B that it has room for A#2
[30m 2s] B sends A#2 home
[30m 3s] A evicts C#2
[30m 3s] A asks C if it has room for C#2
[30m 3s] A starts A#2
[30m 4s] C tells A that it has no room for C#2
[30m 5s] A asks B for machines, for a job of C's
[30m 12s] A sends C#2 home
[35m] B finishes B#1
[35m] B offers A 1 machine
[35m 1s] A declines B's offer
[35m 2s] B offers C 1 machine
[35m 3s] C sends C#2 to B
[35m 4s] B starts C#2
[1h 15m 4s] B finishes C#2
[1h 15m 4s] B offers C 1 machine
[1h 15m 5s] C has B's receipt for C#2: 40m
[1h 15m 5s] C declines B's offer
[1h 15m 6s] B offers A 1 machine, for a job of C's
[1h 15m 7s] A declines B's offer
[1h 30m 3s] A finishes A#2
[1h 30m 3s] A offers C 1 machine
[1h 30m 4s] C declines A's offer
[2h 20m] C finishes C#1

Finished 5 jobs in 2h 20m, with seed 1.

Waiting times, in the pool and if each had worked alone
Cooperative  Jobs    Mean  Mean alone  Longest  Longest alone
A               2  15m 2s          5m   30m 3s            10m
B               1      0s          0s       0s             0s
C               2  7m 32s          1h   15m 4s             2h

Help in machine time, and guest jobs that lost their machine, by owner
Cooperative  Given  Received   Balance  Sent onward  Sent home  Work lost
A               0s        0s      even            0          1    29m 57s
B              40m        0s  owed 40m            0          0         0s
C               0s       40m  owes 40m            0          1        10m

Private tallies, which all agree
Host  Owner   Host's tally  Owner's tally
B     C      40m for 1 job  40m for 1 job

Network, counting retries
Packets   Sent  Lost  Repeated
Receipts     1     0         0
Others      51     0         0
