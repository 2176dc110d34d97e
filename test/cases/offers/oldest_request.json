{"cooperatives": [
  {"name": "H", "machines": 1, "lending_limit": 1, "jobs": [
    {"at": "0s", "takes": "10m"}
  ]},
  {"name": "A", "machines": 1, "lending_limit": 0, "jobs": [
    {"at": "0s", "takes": "1h"},
    {"at": "2m", "takes": "5m", "excludes": ["B"]}
  ]},
  {"name": "B", "machines": 1, "lending_limit": 0, "jobs": [
    {"at": "0s", "takes": "1h"},
    {"at": "1m", "takes": "5m", "excludes": ["A"]}
  ]}
]}
