# Too few machines are refused with the lower limit.
$ buildpool -
buildpool: "cooperatives[0].machines": must be at least 1
