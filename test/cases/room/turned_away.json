{"cooperatives": [
  {"name": "A", "machines": 1, "lending_limit": 0, "jobs": [
    {"at": "0s", "takes": "1m", "count": 2}
  ]},
  {"name": "B", "machines": 1, "lending_limit": 1, "jobs": [
    {"at": "2s", "takes": "1h"}
  ]}
]}
