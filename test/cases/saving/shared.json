{
  "cooperatives": [
    {"name": "A", "machines": 1, "lending_limit": 0, "jobs": [
      {"at": "0s", "takes": "3h"},
      {"at": "0s", "takes": "1h", "saves_every": "10m", "resume_takes": "1m"}
    ]},
    {"name": "B", "machines": 1, "lending_limit": 1, "jobs": [
      {"at": "25m", "takes": "2h"}
    ]},
    {"name": "C", "machines": 1, "lending_limit": 1, "jobs": [
      {"at": "0s", "takes": "5m"}
    ]}
  ]
}
