{
  "cooperatives": [
    {"name": "A", "machines": 1, "lending_limit": 1, "jobs": [
      {"at": "0s", "takes": "1h"}, {"at": "0s", "takes": "2h"}
    ]},
    {"name": "B", "machines": 1, "lending_limit": 1, "jobs": [
      {"at": "30m", "takes": "5m"}
    ]},
    {"name": "C", "machines": 1, "lending_limit": 1, "jobs": [
      {"at": "0s", "takes": "5m"}, {"at": "90m", "takes": "5m"}
    ]}
  ]
}
