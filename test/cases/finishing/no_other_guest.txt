# Local work doesn't wait for a host's only guest, even a second from its end.
$ buildpool - --trace
[0s] A submits A#1
[0s] A submits A#2
[0s] A starts A#1
[0s] A asks B for machines
[1s] B offers A 1 machine
[2s] A sends A#2 to B
[3s] B starts A#2
[3h] A finishes A#1
[3h 2s] B submits B#1
[3h 2s] B evicts A#2
[3h 2s] B starts B#1
[3h 2s] B sends A#2 home
[3h 3s] A starts A#2
[3h 1m 2s] B finishes B#1
[3h 1m 2s] B offers A 1 machine
[3h 1m 3s] A declines B's offer
[6h 3s] A finishes A#2

Finished 3 jobs in 6h 3s, with seed 1.

Waiting times, in the pool and if each had worked alone
Cooperative  Jobs       Mean  Mean alone  Longest  Longest alone
A               2  1h 30m 2s      1h 30m    3h 3s             3h
B               1         0s          0s       0s             0s

Help in machine time, and guest jobs that lost their machine, by owner
Cooperative  Given  Received  Balance  Sent onward  Sent home   Work lost
A               0s        0s     even            0          1  2h 59m 59s
B               0s        0s     even            0          0          0s

No guest job finished, so the tallies are empty.

Network, counting retries
Packets   Sent  Lost  Repeated
Receipts     0     0         0
Others      12     0         0
