{"cooperatives": [
  {"name": "A", "machines": 1000000000000000000000000000000, "lending_limit": 0, "jobs": []}
]}
