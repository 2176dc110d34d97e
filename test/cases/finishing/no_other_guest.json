{"cooperatives": [
  {"name": "A", "machines": 1, "lending_limit": 0, "jobs": [
    {"at": "0s", "takes": "3h", "count": 2}
  ]},
  {"name": "B", "machines": 1, "lending_limit": 1, "lets_finish": "5m", "jobs": [
    {"at": "3h2s", "takes": "1m"}
  ]}
]}
