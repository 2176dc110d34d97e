{
  "cooperatives": [
    {"name": "Hornero", "machines": 1, "lending_limit": 1, "jobs": [
      {"at": "0s", "takes": "1h"},
      {"at": "0s", "takes": "20m"}
    ]},
    {"name": "Ceibo", "machines": 1, "lending_limit": 1, "jobs": [
      {"at": "10m", "takes": "30m"}
    ]},
    {"name": "Ñandú", "machines": 1, "lending_limit": 1, "jobs": [
      {"at": "0s", "takes": "5m"}
    ]}
  ]
}
