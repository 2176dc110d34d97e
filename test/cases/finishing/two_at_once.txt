# Two local jobs pass over a nearly done guest, for those with the least to lose.
$ buildpool - --trace
[0s] A submits A#1
[0s] A submits A#2
[0s] A submits A#3
[0s] A submits A#4
[0s] A submits A#5
[0s] A starts A#1
[0s] A asks B for machines
[1s] B offers A 4 machines
[2s] A sends A#2 to B
[2s] A sends A#3 to B
[2s] A sends A#4 to B
[2s] A sends A#5 to B
[3s] B starts A#2
[3s] B starts A#3
[3s] B starts A#4
[3s] B starts A#5
[31m] B submits B#1
[31m] B submits B#2
[31m] B evicts A#3, with 25m saved
[31m] B starts B#1
[31m] B evicts A#4, with 20m saved
[31m] B starts B#2
[31m] B sends A#3 home
[31m] B sends A#4 home
[32m 3s] B finishes A#5
[32m 3s] B offers A 1 machine
[32m 4s] A has B's receipt for A#5: 32m
[32m 4s] A sends A#3 to B
[32m 5s] B resumes A#3 from 25m
[36m] B finishes B#1
[36m] B finishes B#2
[36m] B offers A 2 machines
[36m 1s] A sends A#4 to B
[36m 2s] B resumes A#4 from 20m
[1h 3s] B finishes A#2
[1h 4s] A has B's receipt for A#2: 1h
[1h 7m 5s] B finishes A#3
[1h 7m 6s] A has B's receipt for A#3: 1h
[1h 16m 2s] B finishes A#4
[1h 16m 3s] A has B's receipt for A#4: 1h
[3h] A finishes A#1

Finished 7 jobs in 3h, with seed 1.

Waiting times, in the pool and if each had worked alone
Cooperative  Jobs    Mean  Mean alone  Longest  Longest alone
A               5  4m 39s      3h 36m   16m 2s             6h
B               2      0s          0s       0s             0s

Help in machine time, and guest jobs that lost their machine, by owner
Cooperative   Given  Received      Balance  Sent onward  Sent home  Work lost
A                0s    3h 32m  owes 3h 32m            0          2    16m 54s
B            3h 32m        0s  owed 3h 32m            0          0         0s

Saved work, by owner
Cooperative  Resumed  Work kept  Time resuming
A                  2        45m             0s
B                  0         0s             0s

Private tallies, which all agree
Host  Owner       Host's tally      Owner's tally
B     A      3h 32m for 4 jobs  3h 32m for 4 jobs

Network, counting retries
Packets   Sent  Lost  Repeated
Receipts     4     0         0
Others      22     0         0
