# A job saves in the second that it's evicted, and its owner tells the host.
$ buildpool - --trace
[0s] A submits A#1
[0s] A submits A#2
[0s] A starts A#1
[0s] A asks B for machines
[1s] B offers A 1 machine
[2s] A sends A#2 to B
[3s] B starts A#2
[10m] A finishes A#1
[30m 3s] B submits B#1
[30m 3s] B evicts A#2, with 30m saved
[30m 3s] B starts B#1
[30m 3s] B sends A#2 home
[30m 4s] A resumes A#2 from 30m
[1h 4s] A finishes A#2
[1h 4s] A tells B that A#2 has finished
[1h 6s] A has B's receipt for A#2: 30m
[2h 30m 3s] B finishes B#1
[2h 30m 3s] B offers A 1 machine
[2h 30m 4s] A declines B's offer

Finished 3 jobs in 2h 30m 3s, with seed 1.

Waiting times, in the pool and if each had worked alone
Cooperative  Jobs  Mean  Mean alone  Longest  Longest alone
A               2    2s          5m       4s            10m
B               1    0s          0s       0s             0s

Help in machine time, and guest jobs that lost their machine, by owner
Cooperative  Given  Received   Balance  Sent onward  Sent home  Work lost
A               0s       30m  owes 30m            0          1         0s
B              30m        0s  owed 30m            0          0         0s

Saved work, by owner
Cooperative  Resumed  Work kept  Time resuming
A                  1        30m             0s
B                  0         0s             0s

Private tallies, which all agree
Host  Owner   Host's tally  Owner's tally
B     A      30m for 1 job  30m for 1 job

Network, counting retries
Packets   Sent  Lost  Repeated
Receipts     1     0         0
Others      15     0         0
