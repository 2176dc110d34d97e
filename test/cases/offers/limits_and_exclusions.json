{"cooperatives": [
  {"name": "A", "machines": 1, "lending_limit": 1, "excludes": ["D"], "jobs": [
    {"at": "0s", "takes": "1h", "count": 7}
  ]},
  {"name": "B", "machines": 3, "lending_limit": 1, "jobs": []},
  {"name": "C", "machines": 2, "lending_limit": 9, "jobs": []},
  {"name": "D", "machines": 1, "lending_limit": 1, "jobs": [
    {"at": "5h", "takes": "30m", "count": 2, "excludes": ["B", "C"]}
  ]}
]}
