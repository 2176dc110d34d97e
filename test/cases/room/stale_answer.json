{
  "network": {"min_delay": "10s"},
  "cooperatives": [
    {"name": "A", "machines": 1, "lending_limit": 0, "jobs": [
      {"at": "0s", "takes": "612s"}, {"at": "0s", "takes": "1h"}
    ]},
    {"name": "B", "machines": 1, "lending_limit": 1, "jobs": [
      {"at": "600s", "takes": "3s"}, {"at": "605s", "takes": "2h"}
    ]},
    {"name": "C", "machines": 1, "lending_limit": 1, "jobs": [
      {"at": "0s", "takes": "5m"}
    ]}
  ]
}
