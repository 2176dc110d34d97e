{
  "cooperatives": [
    {"name": "A", "machines": 1, "lending_limit": 0, "jobs": [
      {"at": "0s", "takes": "10m"}, {"at": "0s", "takes": "1h", "count": 2}
    ]},
    {"name": "B", "machines": 2, "lending_limit": 2, "jobs": [
      {"at": "30m", "takes": "2h", "count": 2}
    ]},
    {"name": "C", "machines": 1, "lending_limit": 1, "jobs": [
      {"at": "0s", "takes": "20m"}
    ]}
  ]
}
