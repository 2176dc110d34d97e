# Evictions at all hosts count together, and the job keeps its saved work.
$ buildpool - --trace
[0s] A submits A#1
[0s] A submits A#2
[0s] A starts A#1
[0s] A asks B for machines
[0s] A asks C for machines
[0s] C submits C#1
[0s] C starts C#1
[1s] B offers A 1 machine
[2s] A sends A#2 to B
[3s] B starts A#2
[15m] B submits B#1
[15m] B evicts A#2, with 10m saved
[15m] B asks A if it has room for A#2
[15m] B starts B#1
[15m 1s] A tells B that it has no room for A#2
[15m 1s] B finishes B#1
[15m 1s] B resumes A#2 from 10m
[17m] B submits B#2
[17m] B evicts A#2, with 10m saved
[17m] B asks A if it has room for A#2
[17m] B starts B#2
[17m 1s] A tells B that it has no room for A#2
[17m 1s] B finishes B#2
[17m 1s] B resumes A#2 from 10m
[18m] C finishes C#1
[18m] C offers A 1 machine
[18m 1s] A declines C's offer
[19m] B submits B#3
[19m] B evicts A#2, with 10m saved
[19m] B asks A if it has room for A#2
[19m] B starts B#3
[19m 1s] A tells B that it has no room for A#2
[19m 2s] B asks C for machines, for a job of A's
[19m 3s] C offers B 1 machine, for a job of A's
[19m 4s] B sends A#2 onward to C
[19m 5s] C resumes A#2 from 10m
[21m] C submits C#2
[21m] C evicts A#2, with 10m saved
[21m] C starts C#2
[21m] C sends A#2 home
[22m] C finishes C#2
[22m] C offers B 1 machine, for a job of A's
[22m 1s] B declines C's offer
[24m] B finishes B#3
[24m] B offers A 1 machine
[24m 1s] A declines B's offer
[3h] A finishes A#1
[3h] A resumes A#2 from 10m
[3h 50m] A finishes A#2
[3h 50m] A tells B that A#2 has finished
[3h 50m 2s] A has B's receipt for A#2: 10m

Finished 7 jobs in 3h 50m, with seed 1.

Waiting times, in the pool and if each had worked alone
Cooperative  Jobs    Mean  Mean alone  Longest  Longest alone
A               2  1h 25m      1h 30m   2h 50m             3h
B               3      0s          0s       0s             0s
C               2      0s          0s       0s             0s

Help in machine time, and guest jobs that lost their machine, by owner
Cooperative  Given  Received   Balance  Sent onward  Sent home  Work lost
A               0s       10m  owes 10m            1          1    10m 50s
B              10m        0s  owed 10m            0          0         0s
C               0s        0s      even            0          0         0s

Saved work, by owner
Cooperative  Resumed  Work kept  Time resuming
A                  4        10m             0s
B                  0         0s             0s
C                  0         0s             0s

Private tallies, which all agree
Host  Owner   Host's tally  Owner's tally
B     A      10m for 1 job  10m for 1 job

Network, counting retries
Packets   Sent  Lost  Repeated
Receipts     1     0         0
Others      43     0         0
