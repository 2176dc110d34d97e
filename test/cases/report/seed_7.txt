# A seed draws the same submissions and faults as it always has.
$ buildpool - --seed 7 --loss 30 --repeat 20
Finished 120 jobs in 6h 49m 27s, with seed 7.

Waiting times, in the pool and if each had worked alone
Cooperative  Jobs       Mean  Mean alone     Longest  Longest alone
Ñandú          60  1h 2m 51s   3h 14m 9s  2h 22m 28s      6h 2m 53s
Ceibo          30        25s         25s      5m 55s         5m 55s
Tero           30     1m 29s     11m 53s          7m        41m 53s

Help in machine time, and guest jobs that lost their machine, by owner
Cooperative   Given  Received      Balance  Sent onward  Sent home  Work lost
Ñandú            0s    8h 20m  owes 8h 20m            0         24    52m 38s
Ceibo        6h 35m        0s  owed 6h 35m            0          0         0s
Tero         3h 15m    1h 30m  owed 1h 45m            0          1        50s

Saved work, by owner
Cooperative  Resumed  Work kept  Time resuming
Ñandú             16     2h 25m         7m 36s
Ceibo              0         0s             0s
Tero               0         0s             0s

Private tallies, which all agree
Host   Owner        Host's tally       Owner's tally
Ceibo  Ñandú   5h 5m for 19 jobs   5h 5m for 19 jobs
Ceibo  Tero    1h 30m for 6 jobs   1h 30m for 6 jobs
Tero   Ñandú  3h 15m for 12 jobs  3h 15m for 12 jobs

Network, counting retries
Packets   Sent  Lost  Repeated
Receipts    70    19         9
Others     886   259       118
