# A misspelled exclusion is refused.
$ buildpool -
buildpool: A excludes "B", which isn't a cooperative
