{
  "network": {"min_delay": "10s"},
  "cooperatives": [
    {"name": "A", "machines": 1, "lending_limit": 0, "jobs": [
      {"at": "0s", "takes": "3h"}, {"at": "0s", "takes": "1h", "count": 2}
    ]},
    {"name": "B", "machines": 2, "lending_limit": 2, "jobs": [
      {"at": "600s", "takes": "2h"}, {"at": "630s", "takes": "2h"}
    ]},
    {"name": "C", "machines": 2, "lending_limit": 2, "jobs": [
      {"at": "0s", "takes": "5m", "count": 2}
    ]}
  ]
}
