# Local work takes one of two held machines, and the newer of the two guests is turned away.
$ buildpool - --trace
[0s] A submits A#1
[0s] A submits A#2
[0s] A submits A#3
[0s] A starts A#1
[0s] A asks B for machines
[1s] B offers A 2 machines
[2s] A sends A#2 to B
[2s] A sends A#3 to B
[2s] B submits B#1
[2s] B starts B#1
[3s] B starts A#2
[3s] B no longer holds a machine for A#3
[3s] B sends A#3 home
[10m] A finishes A#1
[10m] A starts A#3
[10m 3s] B finishes A#2
[10m 3s] B offers A 1 machine
[10m 4s] A has B's receipt for A#2: 10m
[10m 4s] A declines B's offer
[20m] A finishes A#3
[1h 2s] B finishes B#1

Finished 4 jobs in 1h 2s, with seed 1.

Waiting times, in the pool and if each had worked alone
Cooperative  Jobs    Mean  Mean alone  Longest  Longest alone
A               3  3m 21s         10m      10m            20m
B               1      0s          0s       0s             0s

Help in machine time, and guest jobs that lost their machine, by owner
Cooperative  Given  Received   Balance  Sent onward  Sent home  Work lost
A               0s       10m  owes 10m            0          1         0s
B              10m        0s  owed 10m            0          0         0s

Private tallies, which all agree
Host  Owner   Host's tally  Owner's tally
B     A      10m for 1 job  10m for 1 job

Network, counting retries
Packets   Sent  Lost  Repeated
Receipts     1     0         0
Others      13     0         0
