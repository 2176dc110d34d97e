{"network": {"max_delay": "3s"},
 "cooperatives": [
  {"name": "Ñandú", "machines": 2, "lending_limit": 2, "saves_every": "5m", "resume_takes": "30s", "jobs": [
    {"at": "0s", "takes": "20m", "over": "4h", "count": 60}
  ]},
  {"name": "Ceibo", "machines": 2, "lending_limit": 2, "lets_finish": "2m", "jobs": [
    {"at": "0s", "takes": "10m", "over": "8h", "count": 30}
  ]},
  {"name": "Tero", "machines": 2, "lending_limit": 1, "jobs": [
    {"at": "2h", "takes": "15m", "over": "4h", "count": 30, "excludes": ["ÑANDÚ"]}
  ]}
]}
