# An offer passes over an older guest that has no answer yet.
$ buildpool - --trace
[0s] A submits A#1
[0s] A submits A#2
[0s] A submits A#3
[0s] A starts A#1
[0s] A asks B for machines
[0s] A asks C for machines
[0s] C submits C#1
[0s] C submits C#2
[0s] C starts C#1
[0s] C starts C#2
[10s] B offers A 2 machines
[20s] A sends A#2 to B
[20s] A sends A#3 to B
[30s] B starts A#2
[30s] B starts A#3
[5m] C finishes C#1
[5m] C finishes C#2
[5m] C offers A 2 machines
[5m 10s] A declines C's offer
[10m] B submits B#1
[10m] B evicts A#3
[10m] B asks A if it has room for A#3
[10m] B starts B#1
[10m 10s] A tells B that it has no room for A#3
[10m 20s] B asks C for machines, for a job of A's
[10m 30s] B submits B#2
[10m 30s] B evicts A#2
[10m 30s] B asks A if it has room for A#2
[10m 30s] B starts B#2
[10m 30s] C offers B 2 machines, for a job of A's
[10m 40s] A tells B that it has no room for A#2
[10m 40s] B sends A#3 onward to C
[10m 50s] B asks C for machines, for a job of A's
[10m 50s] C starts A#3
[11m] C offers B 1 machine, for a job of A's
[11m 10s] B sends A#2 onward to C
[11m 20s] C starts A#2
[1h 10m 50s] C finishes A#3
[1h 10m 50s] C offers B 1 machine, for a job of A's
[1h 11m] A has C's receipt for A#3: 1h
[1h 11m] B declines C's offer
[1h 11m 20s] C finishes A#2
[1h 11m 30s] A has C's receipt for A#2: 1h
[2h 10m] B finishes B#1
[2h 10m] B offers A 1 machine
[2h 10m 10s] A declines B's offer
[2h 10m 30s] B finishes B#2
[3h] A finishes A#1

Finished 7 jobs in 3h, with seed 1.

Waiting times, in the pool and if each had worked alone
Cooperative  Jobs    Mean  Mean alone  Longest  Longest alone
A               3  7m 23s      2h 20m  11m 20s             4h
B               2      0s          0s       0s             0s
C               2      0s          0s       0s             0s

Help in machine time, and guest jobs that lost their machine, by owner
Cooperative  Given  Received  Balance  Sent onward  Sent home  Work lost
A               0s        2h  owes 2h            2          0    19m 30s
B               0s        0s     even            0          0         0s
C               2h        0s  owed 2h            0          0         0s

Private tallies, which all agree
Host  Owner   Host's tally  Owner's tally
C     A      2h for 2 jobs  2h for 2 jobs

Network, counting retries
Packets   Sent  Lost  Repeated
Receipts     2     0         0
Others      42     0         0
