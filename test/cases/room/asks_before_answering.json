{"cooperatives": [
  {"name": "C", "machines": 1, "lending_limit": 1, "jobs": [
    {"at": "0s", "takes": "5m"}
  ]},
  {"name": "A", "machines": 1, "lending_limit": 0, "jobs": [
    {"at": "0s", "takes": "3h"},
    {"at": "0s", "takes": "1h"}
  ]},
  {"name": "B", "machines": 1, "lending_limit": 1, "jobs": [
    {"at": "10m", "takes": "20m", "count": 2}
  ]}
]}
