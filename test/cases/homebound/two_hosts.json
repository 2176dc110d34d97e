{"cooperatives": [
  {"name": "A", "machines": 1, "lending_limit": 0, "jobs": [
    {"at": "0s", "takes": "3h"},
    {"at": "0s", "takes": "1h", "saves_every": "10m"}
  ]},
  {"name": "B", "machines": 1, "lending_limit": 1, "jobs": [
    {"at": "15m", "takes": "1s"},
    {"at": "17m", "takes": "1s"},
    {"at": "19m", "takes": "5m"}
  ]},
  {"name": "C", "machines": 1, "lending_limit": 1, "jobs": [
    {"at": "0s", "takes": "18m"},
    {"at": "21m", "takes": "1m"}
  ]}
]}
