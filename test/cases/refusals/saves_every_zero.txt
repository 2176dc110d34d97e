# A saves_every of 0s is refused.
$ buildpool -
buildpool: "cooperatives[0].jobs[0].saves_every": must be at least 1s
