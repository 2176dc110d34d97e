{"cooperatives": [
  {"name": "A", "machines": 1, "lending_limit": 0, "jobs": [
    {"at": "0s", "takes": "3h"},
    {"at": "0s", "takes": "10m"},
    {"at": "20m", "takes": "12m"},
    {"at": "32m2s", "takes": "5m"}
  ]},
  {"name": "B", "machines": 1, "lending_limit": 1, "jobs": []},
  {"name": "C", "machines": 1, "lending_limit": 1, "jobs": []}
]}
