{"cooperatives": [
  {"name": "A", "machines": 1, "lending_limit": 1, "jobs": [
    {"at": "0s", "takes": "1d"}, {"at": "1h", "takes": "10m"}, {"at": "2h", "takes": "10m"},
    {"at": "3h", "takes": "10m"}, {"at": "4h", "takes": "10m"}, {"at": "5h", "takes": "10m"},
    {"at": "6h", "takes": "10m"}, {"at": "7h", "takes": "10m"}, {"at": "8h", "takes": "10m"},
    {"at": "9h", "takes": "10m"}, {"at": "10h", "takes": "10m"}, {"at": "11h", "takes": "10m"},
    {"at": "12h", "takes": "10m"}, {"at": "13h", "takes": "10m"}, {"at": "14h", "takes": "10m"},
    {"at": "15h", "takes": "10m"}, {"at": "16h", "takes": "10m"}, {"at": "17h", "takes": "10m"},
    {"at": "18h", "takes": "10m"}, {"at": "19h", "takes": "10m"}, {"at": "20h", "takes": "10m"}
  ]},
  {"name": "B", "machines": 2, "lending_limit": 2, "jobs": [
    {"at": "2d", "takes": "10m", "count": 60, "excludes": ["C"]}
  ]},
  {"name": "C", "machines": 2, "lending_limit": 2, "jobs": [
    {"at": "2d", "takes": "10m", "count": 60, "excludes": ["B"]}
  ]}
]}
