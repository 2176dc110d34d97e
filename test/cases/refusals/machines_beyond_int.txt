# A number of machines that fits no Int is refused with the upper limit.
$ buildpool -
buildpool: "cooperatives[0].machines": must be at most 72057594037927936
