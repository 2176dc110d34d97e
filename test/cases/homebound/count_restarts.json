{"cooperatives": [
  {"name": "A", "machines": 1, "lending_limit": 0, "jobs": [
    {"at": "0s", "takes": "3h"},
    {"at": "0s", "takes": "1h", "saves_every": "10m"}
  ]},
  {"name": "B", "machines": 1, "lending_limit": 1, "jobs": [
    {"at": "2m", "takes": "1m"},
    {"at": "4m", "takes": "1m"},
    {"at": "20m", "takes": "1m"},
    {"at": "23m", "takes": "1m"},
    {"at": "25m", "takes": "1m"}
  ]}
]}
