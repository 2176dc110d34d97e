{"cooperatives": [
  {"name": "A", "machines": 9223372036854775807, "lending_limit": 0, "jobs": []}
]}
