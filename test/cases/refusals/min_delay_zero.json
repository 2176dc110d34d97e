{"network": {"min_delay": "0s"},
 "cooperatives": [
  {"name": "A", "machines": 1, "lending_limit": 0, "jobs": []}
]}
