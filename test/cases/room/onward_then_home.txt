# A guest goes onward while its owner is busy, and home once it isn't.
$ buildpool - --trace
[0s] A submits A#1
[0s] A submits A#2
[0s] A starts A#1
[0s] A asks B for machines
[0s] A asks C for machines
[0s] C submits C#1
[0s] C starts C#1
[1s] B offers A 1 machine
[2s] A sends A#2 to B
[3s] B starts A#2
[5m] C finishes C#1
[5m] C offers A 1 machine
[5m 1s] A declines C's offer
[30m] B submits B#1
[30m] B evicts A#2
[30m] B asks A if it has room for A#2
[30m] B starts B#1
[30m 1s] A tells B that it has no room for A#2
[30m 2s] B asks C for machines, for a job of A's
[30m 3s] C offers B 1 machine, for a job of A's
[30m 4s] B sends A#2 onward to C
[30m 5s] C starts A#2
[35m] B finishes B#1
[35m] B offers A 1 machine
[35m 1s] A declines B's offer
[1h] A finishes A#1
[1h 30m] C submits C#2
[1h 30m] C evicts A#2
[1h 30m] C asks A if it has room for A#2
[1h 30m] C starts C#2
[1h 30m 1s] A tells C that it has room for A#2
[1h 30m 2s] C sends A#2 home
[1h 30m 3s] A starts A#2
[1h 35m] C finishes C#2
[1h 35m] C offers B 1 machine, for a job of A's
[1h 35m 1s] B declines C's offer
[3h 30m 3s] A finishes A#2

Finished 5 jobs in 3h 30m 3s, with seed 1.

Waiting times, in the pool and if each had worked alone
Cooperative  Jobs    Mean  Mean alone    Longest  Longest alone
A               2  45m 2s         30m  1h 30m 3s             1h
B               1      0s          0s         0s             0s
C               2      0s          0s         0s             0s

Help in machine time, and guest jobs that lost their machine, by owner
Cooperative  Given  Received  Balance  Sent onward  Sent home   Work lost
A               0s        0s     even            1          1  1h 29m 52s
B               0s        0s     even            0          0          0s
C               0s        0s     even            0          0          0s

No guest job finished, so the tallies are empty.

Network, counting retries
Packets   Sent  Lost  Repeated
Receipts     0     0         0
Others      36     0         0
