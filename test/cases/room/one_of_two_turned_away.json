{"cooperatives": [
  {"name": "A", "machines": 1, "lending_limit": 0, "jobs": [
    {"at": "0s", "takes": "10m", "count": 3}
  ]},
  {"name": "B", "machines": 2, "lending_limit": 2, "jobs": [
    {"at": "2s", "takes": "1h"}
  ]}
]}
