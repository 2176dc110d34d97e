{"cooperatives": [
  {"name": "A", "machines": 1, "lending_limit": 0, "lets_finish": "5m", "jobs": [
    {"at": "0s", "takes": "3h"},
    {"at": "0s", "takes": "1h"},
    {"at": "5m", "takes": "10m"}
  ]},
  {"name": "B", "machines": 2, "lending_limit": 2, "lets_finish": "3m", "jobs": [
    {"at": "12m2s", "takes": "1m"}
  ]}
]}
