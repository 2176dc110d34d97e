# An answer is ignored if the guest started again, though it's displaced once more.
$ buildpool - --trace
[0s] A submits A#1
[0s] A submits A#2
[0s] A starts A#1
[0s] A asks B for machines
[0s] A asks C for machines
[0s] C submits C#1
[0s] C starts C#1
[10s] B offers A 1 machine
[20s] A sends A#2 to B
[30s] B starts A#2
[5m] C finishes C#1
[5m] C offers A 1 machine
[5m 10s] A declines C's offer
[10m] B submits B#1
[10m] B evicts A#2
[10m] B asks A if it has room for A#2
[10m] B starts B#1
[10m 3s] B finishes B#1
[10m 3s] B starts A#2
[10m 5s] B submits B#2
[10m 5s] B evicts A#2
[10m 5s] B asks A if it has room for A#2
[10m 5s] B starts B#2
[10m 10s] A tells B that it has no room for A#2
[10m 12s] A finishes A#1
[10m 15s] A tells B that it has room for A#2
[10m 25s] B sends A#2 home
[10m 35s] A starts A#2
[1h 10m 35s] A finishes A#2
[2h 10m 5s] B finishes B#2
[2h 10m 5s] B offers A 1 machine
[2h 10m 15s] A declines B's offer

Finished 5 jobs in 2h 10m 5s, with seed 1.

Waiting times, in the pool and if each had worked alone
Cooperative  Jobs    Mean  Mean alone  Longest  Longest alone
A               2  5m 18s       5m 6s  10m 35s        10m 12s
B               2      0s          0s       0s             0s
C               1      0s          0s       0s             0s

Help in machine time, and guest jobs that lost their machine, by owner
Cooperative  Given  Received  Balance  Sent onward  Sent home  Work lost
A               0s        0s     even            0          1     9m 32s
B               0s        0s     even            0          0         0s
C               0s        0s     even            0          0         0s

No guest job finished, so the tallies are empty.

Network, counting retries
Packets   Sent  Lost  Repeated
Receipts     0     0         0
Others      26     0         0
