{"cooperatives": [
  {"name": "A", "machines": 1, "lending_limit": 0, "jobs": [
    {"at": "0s", "takes": "3h"},
    {"at": "0s", "takes": "1h"},
    {"at": "0s", "takes": "1h", "saves_every": "25m"},
    {"at": "0s", "takes": "1h", "saves_every": "20m"},
    {"at": "0s", "takes": "32m", "saves_every": "10m"}
  ]},
  {"name": "B", "machines": 4, "lending_limit": 4, "lets_finish": "5m", "jobs": [
    {"at": "31m", "takes": "5m", "count": 2}
  ]}
]}
