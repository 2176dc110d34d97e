{
  "cooperatives": [
    {"name": "A", "machines": 1, "lending_limit": 0, "saves_every": "15m", "jobs": [
      {"at": "0s", "takes": "10m"}, {"at": "0s", "takes": "1h"}
    ]},
    {"name": "B", "machines": 1, "lending_limit": 1, "jobs": [
      {"at": "1803s", "takes": "2h"}
    ]}
  ]
}
