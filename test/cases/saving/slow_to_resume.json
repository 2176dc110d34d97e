{
  "cooperatives": [
    {"name": "A", "machines": 1, "lending_limit": 0, "saves_every": "1h", "resume_takes": "10m", "jobs": [
      {"at": "0s", "takes": "5h"}, {"at": "0s", "takes": "1h", "saves_every": "5m"}
    ]},
    {"name": "B", "machines": 1, "lending_limit": 1, "jobs": [
      {"at": "14m", "takes": "1m"}, {"at": "33m", "takes": "1m"}, {"at": "40m", "takes": "1m"}
    ]}
  ]
}
