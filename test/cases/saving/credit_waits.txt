# A share doesn't count in the ranking until its job has finished.
$ buildpool - --trace
[0s] A submits A#1
[0s] A submits A#2
[0s] A starts A#1
[0s] A asks B for machines
[0s] A asks C for machines
[0s] C submits C#1
[0s] C starts C#1
[1s] B offers A 1 machine
[2s] A sends A#2 to B
[3s] B starts A#2
[10m] A finishes A#1
[30m] B submits B#1
[30m] B evicts A#2, with 20m saved
[30m] B asks A if it has room for A#2
[30m] B starts B#1
[30m 1s] A tells B that it has room for A#2
[30m 2s] B sends A#2 home
[30m 3s] A resumes A#2 from 20m
[31m] A submits A#3
[32m] C submits C#2
[32m] C asks A for machines
[32m] C asks B for machines
[35m] B finishes B#1
[35m] B offers A 1 machine
[35m 1s] A sends A#3 to B
[35m 2s] B starts A#3
[40m 2s] B finishes A#3
[40m 2s] B offers C 1 machine
[40m 3s] A has B's receipt for A#3: 5m
[40m 3s] C sends C#2 to B
[40m 4s] B starts C#2
[50m 4s] B finishes C#2
[50m 4s] B offers A 1 machine
[50m 5s] A declines B's offer
[50m 5s] C has B's receipt for C#2: 10m
[50m 6s] B offers C 1 machine
[50m 7s] C declines B's offer
[55m] B submits B#2
[55m] B starts B#2
[1h] A submits A#4
[1h] A asks B for machines
[1h 1m] A submits A#5
[1h 2m] C submits C#3
[1h 2m] C asks B for machines
[1h 10m 3s] A finishes A#2
[1h 10m 3s] A tells B that A#2 has finished
[1h 10m 3s] A starts A#4
[1h 10m 5s] A has B's receipt for A#2: 20m
[1h 20m] B finishes B#2
[1h 20m] B offers C 1 machine
[1h 20m 1s] C sends C#3 to B
[1h 20m 2s] B starts C#3
[1h 30m 2s] B finishes C#3
[1h 30m 2s] B offers C 1 machine
[1h 30m 3s] C has B's receipt for C#3: 10m
[1h 30m 3s] C declines B's offer
[1h 30m 4s] B offers A 1 machine
[1h 30m 5s] A sends A#5 to B
[1h 30m 6s] B starts A#5
[1h 35m 6s] B finishes A#5
[1h 35m 6s] B offers A 1 machine
[1h 35m 7s] A has B's receipt for A#5: 5m
[1h 35m 7s] A declines B's offer
[4h 10m 3s] A finishes A#4
[5h] C finishes C#1

Finished 10 jobs in 5h, with seed 1.

Waiting times, in the pool and if each had worked alone
Cooperative  Jobs     Mean  Mean alone  Longest  Longest alone
A               5  10m 39s     51m 36s   29m 6s         3h 14m
B               2       0s          0s       0s             0s
C               3   8m 42s      2h 52m   18m 2s         4h 28m

Help in machine time, and guest jobs that lost their machine, by owner
Cooperative  Given  Received   Balance  Sent onward  Sent home  Work lost
A               0s       30m  owes 30m            0          1     9m 57s
B              50m        0s  owed 50m            0          0         0s
C               0s       20m  owes 20m            0          0         0s

Saved work, by owner
Cooperative  Resumed  Work kept  Time resuming
A                  1        20m             0s
B                  0         0s             0s
C                  0         0s             0s

Private tallies, which all agree
Host  Owner    Host's tally   Owner's tally
B     A      30m for 3 jobs  30m for 3 jobs
B     C      20m for 2 jobs  20m for 2 jobs

Network, counting retries
Packets   Sent  Lost  Repeated
Receipts     5     0         0
Others      61     0         0
