# A lets_finish that isn't a time is refused.
$ buildpool -
buildpool: "cooperatives[1].lets_finish": must be whole seconds from 0s to 100y, written as in 90s, 1h30m or 2w
