# The time that a guest has left includes its resuming.
$ buildpool - --trace
[0s] A submits A#1
[0s] A submits A#2
[0s] A submits A#3
[0s] A starts A#1
[0s] A asks B for machines
[0s] A asks C for machines
[0s] B submits B#1
[0s] B starts B#1
[1s] B offers A 1 machine
[1s] C offers A 1 machine
[2s] A sends A#2 to B
[2s] A sends A#3 to C
[3s] B starts A#2
[3s] C starts A#3
[5m] B finishes B#1
[5m] B offers A 1 machine
[5m 1s] A declines B's offer
[21m] C submits C#1
[21m] C evicts A#3, with 20m saved
[21m] C asks A if it has room for A#3
[21m] C starts C#1
[21m 1s] A tells C that it has no room for A#3
[21m 2s] C asks B for machines, for a job of A's
[21m 3s] B offers C 1 machine, for a job of A's
[21m 4s] C sends A#3 onward to B
[21m 5s] B resumes A#3 from 20m
[22m] B submits B#2
[22m] B evicts A#3, with 20m saved
[22m] B asks A if it has room for A#3
[22m] B starts B#2
[22m 1s] A tells B that it has no room for A#3
[22m 2s] B asks C for machines, for a job of A's
[22m 9s] B sends A#3 home
[22m 10s] A asks B for machines
[23m] B finishes B#2
[23m] B offers C 1 machine, for a job of A's
[23m 1s] C declines B's offer
[23m 2s] B offers A 1 machine
[23m 3s] A sends A#3 to B
[23m 4s] B resumes A#3 from 20m
[27m 30s] B submits B#3
[27m 30s] B evicts A#2
[27m 30s] B starts B#3
[27m 30s] B sends A#2 home
[28m 30s] B finishes B#3
[28m 30s] B offers A 1 machine
[28m 31s] A sends A#2 to B
[28m 32s] B starts A#2
[30m 4s] B finishes A#3
[30m 4s] B tells C that A#3 has finished
[30m 4s] B offers A 1 machine
[30m 5s] A has B's receipt for A#3: 2m
[30m 5s] A declines B's offer
[30m 6s] A has C's receipt for A#3: 20m
[2h 28m 32s] B finishes A#2
[2h 28m 33s] A has B's receipt for A#2: 2h
[3h] A finishes A#1
[3h 21m] C finishes C#1
[3h 21m] C offers A 1 machine
[3h 21m 1s] A declines C's offer
[3h 21m 2s] C offers B 1 machine, for a job of A's
[3h 21m 3s] B declines C's offer

Finished 7 jobs in 3h 21m, with seed 1.

Waiting times, in the pool and if each had worked alone
Cooperative  Jobs     Mean  Mean alone  Longest  Longest alone
A               3  12m 12s      2h 40m  28m 32s             5h
B               3       0s          0s       0s             0s
C               1       0s          0s       0s             0s

Help in machine time, and guest jobs that lost their machine, by owner
Cooperative  Given  Received      Balance  Sent onward  Sent home  Work lost
A               0s    2h 22m  owes 2h 22m            1          2    28m 24s
B            2h 2m        0s   owed 2h 2m            0          0         0s
C              20m        0s     owed 20m            0          0         0s

Saved work, by owner
Cooperative  Resumed  Work kept  Time resuming
A                  2        20m         5m 55s
B                  0         0s             0s
C                  0         0s             0s

Private tallies, which all agree
Host  Owner      Host's tally     Owner's tally
B     A      2h 2m for 2 jobs  2h 2m for 2 jobs
C     A         20m for 1 job     20m for 1 job

Network, counting retries
Packets   Sent  Lost  Repeated
Receipts     3     0         0
Others      67     0         0
