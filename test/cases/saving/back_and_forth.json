{
  "cooperatives": [
    {"name": "A", "machines": 1, "lending_limit": 1, "saves_every": "10m", "resume_takes": "1m", "jobs": [
      {"at": "0s", "takes": "1d"}, {"at": "1s", "takes": "4h"}
    ]},
    {"name": "B", "machines": 1, "lending_limit": 1, "jobs": [
      {"at": "1h", "takes": "5m"}, {"at": "3h", "takes": "5m"}, {"at": "5h", "takes": "5m"},
      {"at": "7h", "takes": "5m"}, {"at": "9h", "takes": "5m"}, {"at": "11h", "takes": "5m"},
      {"at": "13h", "takes": "5m"}, {"at": "15h", "takes": "5m"}, {"at": "17h", "takes": "5m"},
      {"at": "19h", "takes": "5m"}, {"at": "21h", "takes": "5m"}, {"at": "23h", "takes": "5m"}
    ]},
    {"name": "C", "machines": 1, "lending_limit": 1, "jobs": [
      {"at": "2h", "takes": "5m"}, {"at": "4h", "takes": "5m"}, {"at": "6h", "takes": "5m"},
      {"at": "8h", "takes": "5m"}, {"at": "10h", "takes": "5m"}, {"at": "12h", "takes": "5m"},
      {"at": "14h", "takes": "5m"}, {"at": "16h", "takes": "5m"}, {"at": "18h", "takes": "5m"},
      {"at": "20h", "takes": "5m"}, {"at": "22h", "takes": "5m"}, {"at": "24h", "takes": "5m"}
    ]}
  ]
}
