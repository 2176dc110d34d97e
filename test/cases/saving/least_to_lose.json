{
  "cooperatives": [
    {"name": "A", "machines": 1, "lending_limit": 0, "jobs": [
      {"at": "0s", "takes": "3h"}, {"at": "0s", "takes": "1h", "saves_every": "10m"},
      {"at": "5m", "takes": "1h"}
    ]},
    {"name": "B", "machines": 2, "lending_limit": 2, "jobs": [
      {"at": "21m", "takes": "5m"}
    ]}
  ]
}
