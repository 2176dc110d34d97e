# An older guest is evicted if it has less to lose.
$ buildpool - --trace
[0s] A submits A#1
[0s] A submits A#2
[0s] A starts A#1
[0s] A asks B for machines
[1s] B offers A 2 machines
[2s] A sends A#2 to B
[3s] B starts A#2
[5m] A submits A#3
[5m] A asks B for machines
[5m 1s] B offers A 1 machine
[5m 2s] A sends A#3 to B
[5m 3s] B starts A#3
[21m] B submits B#1
[21m] B evicts A#2, with 20m saved
[21m] B starts B#1
[21m] B sends A#2 home
[26m] B finishes B#1
[26m] B offers A 1 machine
[26m 1s] A sends A#2 to B
[26m 2s] B resumes A#2 from 20m
[1h 5m 3s] B finishes A#3
[1h 5m 3s] B offers A 1 machine
[1h 5m 4s] A has B's receipt for A#3: 1h
[1h 5m 4s] A declines B's offer
[1h 6m 2s] B finishes A#2
[1h 6m 3s] A has B's receipt for A#2: 1h
[3h] A finishes A#1

Finished 4 jobs in 3h, with seed 1.

Waiting times, in the pool and if each had worked alone
Cooperative  Jobs   Mean  Mean alone  Longest  Longest alone
A               3  2m 2s  2h 18m 20s    6m 2s         3h 55m
B               1     0s          0s       0s             0s

Help in machine time, and guest jobs that lost their machine, by owner
Cooperative  Given  Received  Balance  Sent onward  Sent home  Work lost
A               0s        2h  owes 2h            0          1        57s
B               2h        0s  owed 2h            0          0         0s

Saved work, by owner
Cooperative  Resumed  Work kept  Time resuming
A                  1        20m             0s
B                  0         0s             0s

Private tallies, which all agree
Host  Owner   Host's tally  Owner's tally
B     A      2h for 2 jobs  2h for 2 jobs

Network, counting retries
Packets   Sent  Lost  Repeated
Receipts     2     0         0
Others      24     0         0
