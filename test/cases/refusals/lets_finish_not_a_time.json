{"cooperatives": [
  {"name": "A", "machines": 1, "lending_limit": 0, "jobs": [
    {"at": "0s", "takes": "1h"}
  ]},
  {"name": "B", "machines": 2, "lending_limit": 2, "lets_finish": "soon", "jobs": []}
]}
