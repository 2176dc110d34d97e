# A negative takes is refused with a range that starts at 1s.
$ buildpool -
buildpool: "cooperatives[0].jobs[0].takes": must be whole seconds from 1s to 100y, written as in 90s, 1h30m or 2w
