{
  "cooperatives": [
    {"name": "A", "machines": 1, "lending_limit": 0, "jobs": [
      {"at": "0s", "takes": "10m"}, {"at": "0s", "takes": "1h", "saves_every": "10m"},
      {"at": "31m", "takes": "5m"}, {"at": "60m", "takes": "3h"}, {"at": "61m", "takes": "5m"}
    ]},
    {"name": "B", "machines": 1, "lending_limit": 1, "jobs": [
      {"at": "30m", "takes": "5m"}, {"at": "55m", "takes": "25m"}
    ]},
    {"name": "C", "machines": 1, "lending_limit": 0, "jobs": [
      {"at": "0s", "takes": "5h"}, {"at": "32m", "takes": "10m"}, {"at": "62m", "takes": "10m"}
    ]}
  ]
}
