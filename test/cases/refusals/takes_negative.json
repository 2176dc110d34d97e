{"cooperatives": [
  {"name": "A", "machines": 1, "lending_limit": 0, "jobs": [
    {"at": "0s", "takes": "-1s"}
  ]}
]}
