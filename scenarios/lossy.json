{
  "network": {"max_delay": "3s"},
  "cooperatives": [
    {"name": "H", "machines": 50, "lending_limit": 50},
    {"name": "X", "machines": 1, "lending_limit": 0, "jobs": [
      {"at": "0s", "takes": "2d"},
      {"at": "0s", "over": "1d", "count": 20000, "takes": "10s"}
    ]},
    {"name": "Y", "machines": 1, "lending_limit": 0, "jobs": [
      {"at": "0s", "takes": "2d"},
      {"at": "0s", "over": "1d", "count": 20000, "takes": "10s"}
    ]},
    {"name": "Z", "machines": 1, "lending_limit": 0, "jobs": [
      {"at": "0s", "takes": "2d"},
      {"at": "0s", "count": 10, "takes": "10h"},
      {"at": "11h", "takes": "5m"}
    ]}
  ]
}
