{
  "seed": 1,
  "network": {"loss_percent": 10, "repeat_percent": 5, "min_delay": "1s", "max_delay": "3s"},
  "cooperatives": [
    {"name": "Hornero", "machines": 4, "lending_limit": 3, "jobs": [
      {"at": "0d", "over": "4w", "count": 1500, "takes": "15m"},
      {"at": "0d", "over": "5d", "count": 800, "takes": "30m"}
    ]},
    {"name": "Ceibo", "machines": 3, "lending_limit": 2, "jobs": [
      {"at": "0d", "over": "4w", "count": 1200, "takes": "12m"},
      {"at": "1w", "over": "5d", "count": 600, "takes": "25m"},
      {"at": "1w", "over": "5d", "count": 100, "takes": "40m", "excludes": ["Yerba", "Tero"]}
    ]},
    {"name": "Ñandú", "machines": 6, "lending_limit": 4, "excludes": ["Tero"], "jobs": [
      {"at": "0d", "over": "4w", "count": 2500, "takes": "20m"},
      {"at": "2w", "over": "5d", "count": 900, "takes": "45m"}
    ]},
    {"name": "Yerba", "machines": 2, "lending_limit": 2, "jobs": [
      {"at": "0d", "over": "4w", "count": 700, "takes": "10m"},
      {"at": "3w", "over": "5d", "count": 1500, "takes": "25m"}
    ]},
    {"name": "Tero", "machines": 2, "lending_limit": 0, "jobs": [
      {"at": "0d", "over": "4w", "count": 700, "takes": "10m"},
      {"at": "3w", "over": "5d", "count": 1500, "takes": "25m"}
    ]}
  ]
}
