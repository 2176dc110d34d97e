{"cooperatives": [
  {"name": "A", "machines": 1, "lending_limit": 0, "jobs": [
    {"at": "0s", "takes": "3h"},
    {"at": "0s", "takes": "2h", "excludes": ["C"]},
    {"at": "0s", "takes": "22m", "saves_every": "10m", "resume_takes": "5m"}
  ]},
  {"name": "B", "machines": 2, "lending_limit": 2, "lets_finish": "3m", "jobs": [
    {"at": "0s", "takes": "5m"},
    {"at": "22m", "takes": "1m"},
    {"at": "27m30s", "takes": "1m"}
  ]},
  {"name": "C", "machines": 1, "lending_limit": 1, "jobs": [
    {"at": "21m", "takes": "3h"}
  ]}
]}
