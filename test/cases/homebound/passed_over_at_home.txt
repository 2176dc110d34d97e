# After its third fruitless eviction, a job waits at home while a newer one goes out.
$ buildpool - --trace
[0s] A submits A#1
[0s] A submits A#2
[0s] A starts A#1
[0s] A asks B for machines
[1s] B offers A 1 machine
[2s] A sends A#2 to B
[3s] B starts A#2
[10m] B submits B#1
[10m] B evicts A#2
[10m] B starts B#1
[10m] B sends A#2 home
[11m] B finishes B#1
[11m] B offers A 1 machine
[11m 1s] A sends A#2 to B
[11m 2s] B starts A#2
[20m] B submits B#2
[20m] B evicts A#2
[20m] B starts B#2
[20m] B sends A#2 home
[21m] B finishes B#2
[21m] B offers A 1 machine
[21m 1s] A sends A#2 to B
[21m 2s] B starts A#2
[30m] B submits B#3
[30m] B evicts A#2
[30m] B starts B#3
[30m] B sends A#2 home
[31m] B finishes B#3
[31m] B offers A 1 machine
[31m 1s] A declines B's offer
[35m] A submits A#3
[35m] A asks B for machines
[35m 1s] B offers A 1 machine
[35m 2s] A sends A#3 to B
[35m 3s] B starts A#3
[40m 3s] B finishes A#3
[40m 3s] B offers A 1 machine
[40m 4s] A has B's receipt for A#3: 5m
[40m 4s] A declines B's offer
[1h] A finishes A#1
[1h] A starts A#2
[3h] A finishes A#2

Finished 6 jobs in 3h, with seed 1.

Waiting times, in the pool and if each had worked alone
Cooperative  Jobs    Mean  Mean alone  Longest  Longest alone
A               3  20m 1s   1h 8m 20s       1h         2h 25m
B               3      0s          0s       0s             0s

Help in machine time, and guest jobs that lost their machine, by owner
Cooperative  Given  Received  Balance  Sent onward  Sent home  Work lost
A               0s        5m  owes 5m            0          3    27m 53s
B               5m        0s  owed 5m            0          0         0s

Private tallies, which all agree
Host  Owner  Host's tally  Owner's tally
B     A      5m for 1 job   5m for 1 job

Network, counting retries
Packets   Sent  Lost  Repeated
Receipts     1     0         0
Others      35     0         0
