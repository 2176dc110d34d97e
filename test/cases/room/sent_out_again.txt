# Guests go home oldest first, and one that finds no machine is sent out again.
$ buildpool - --trace
[0s] A submits A#1
[0s] A submits A#2
[0s] A submits A#3
[0s] A starts A#1
[0s] A asks B for machines
[0s] A asks C for machines
[0s] C submits C#1
[0s] C starts C#1
[1s] B offers A 2 machines
[2s] A sends A#2 to B
[2s] A sends A#3 to B
[3s] B starts A#2
[3s] B starts A#3
[10m] A finishes A#1
[20m] C finishes C#1
[20m] C offers A 1 machine
[20m 1s] A declines C's offer
[30m] B submits B#1
[30m] B submits B#2
[30m] B evicts A#3
[30m] B asks A if it has room for A#3
[30m] B starts B#1
[30m] B evicts A#2
[30m] B asks A if it has room for A#2
[30m] B starts B#2
[30m 1s] A tells B that it has room for A#3
[30m 1s] A tells B that it has room for A#2
[30m 2s] B sends A#2 home
[30m 2s] B sends A#3 home
[30m 3s] A starts A#2
[30m 3s] A asks C for machines
[30m 4s] C offers A 1 machine
[30m 5s] A sends A#3 to C
[30m 6s] C starts A#3
[1h 30m 3s] A finishes A#2
[1h 30m 6s] C finishes A#3
[1h 30m 6s] C offers A 1 machine
[1h 30m 7s] A has C's receipt for A#3: 1h
[1h 30m 7s] A declines C's offer
[2h 30m] B finishes B#1
[2h 30m] B finishes B#2
[2h 30m] B offers A 2 machines
[2h 30m 1s] A declines B's offer

Finished 6 jobs in 2h 30m, with seed 1.

Waiting times, in the pool and if each had worked alone
Cooperative  Jobs    Mean  Mean alone  Longest  Longest alone
A               3  20m 3s     26m 40s   30m 6s         1h 10m
B               2      0s          0s       0s             0s
C               1      0s          0s       0s             0s

Help in machine time, and guest jobs that lost their machine, by owner
Cooperative  Given  Received  Balance  Sent onward  Sent home  Work lost
A               0s        1h  owes 1h            0          2    59m 54s
B               0s        0s     even            0          0         0s
C               1h        0s  owed 1h            0          0         0s

Private tallies, which all agree
Host  Owner  Host's tally  Owner's tally
C     A      1h for 1 job   1h for 1 job

Network, counting retries
Packets   Sent  Lost  Repeated
Receipts     1     0         0
Others      39     0         0
