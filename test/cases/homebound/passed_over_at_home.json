{"cooperatives": [
  {"name": "A", "machines": 1, "lending_limit": 0, "jobs": [
    {"at": "0s", "takes": "1h"},
    {"at": "0s", "takes": "2h"},
    {"at": "35m", "takes": "5m"}
  ]},
  {"name": "B", "machines": 1, "lending_limit": 1, "jobs": [
    {"at": "10m", "takes": "1m"},
    {"at": "20m", "takes": "1m"},
    {"at": "30m", "takes": "1m"}
  ]}
]}
