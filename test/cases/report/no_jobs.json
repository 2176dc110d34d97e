{"cooperatives": [
  {"name": "A", "machines": 1, "lending_limit": 1}
]}
