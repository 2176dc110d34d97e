{
  "cooperatives": [
    {"name": "A", "machines": 1, "lending_limit": 0, "jobs": [
      {"at": "0s", "takes": "10m"}, {"at": "0s", "takes": "1h", "excludes": ["C"]}
    ]},
    {"name": "B", "machines": 1, "lending_limit": 1, "jobs": [
      {"at": "30m", "takes": "5m"}
    ]},
    {"name": "C", "machines": 1, "lending_limit": 1, "jobs": []}
  ]
}
