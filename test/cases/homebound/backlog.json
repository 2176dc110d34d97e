{"cooperatives": [
  {"name": "A", "machines": 1, "lending_limit": 0, "jobs": [
    {"at": "0s", "takes": "10m"},
    {"at": "0s", "takes": "2h"},
    {"at": "1s", "takes": "10m", "count": 150}
  ]},
  {"name": "B", "machines": 1, "lending_limit": 1, "jobs": [
    {"at": "0h1m", "takes": "1s"}, {"at": "1h1m", "takes": "1s"}, {"at": "2h1m", "takes": "1s"},
    {"at": "3h1m", "takes": "1s"}, {"at": "4h1m", "takes": "1s"}, {"at": "5h1m", "takes": "1s"},
    {"at": "6h1m", "takes": "1s"}, {"at": "7h1m", "takes": "1s"}, {"at": "8h1m", "takes": "1s"},
    {"at": "9h1m", "takes": "1s"}, {"at": "10h1m", "takes": "1s"}, {"at": "11h1m", "takes": "1s"},
    {"at": "12h1m", "takes": "1s"}, {"at": "13h1m", "takes": "1s"}, {"at": "14h1m", "takes": "1s"},
    {"at": "15h1m", "takes": "1s"}, {"at": "16h1m", "takes": "1s"}, {"at": "17h1m", "takes": "1s"},
    {"at": "18h1m", "takes": "1s"}, {"at": "19h1m", "takes": "1s"}, {"at": "20h1m", "takes": "1s"},
    {"at": "21h1m", "takes": "1s"}, {"at": "22h1m", "takes": "1s"}, {"at": "23h1m", "takes": "1s"}
  ]}
]}
