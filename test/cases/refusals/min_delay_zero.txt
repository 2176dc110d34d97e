# A min_delay of 0s is refused.
$ buildpool -
buildpool: "network": min_delay must be at least 1s
