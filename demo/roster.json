[
  {"id": "mill", "capacity_kw": 300, "rest_minutes": 240},
  {"id": "dairy", "capacity_kw": 200, "rest_minutes": 120},
  {"id": "foundry", "capacity_kw": 150, "rest_minutes": 480},
  {"id": "quarry", "capacity_kw": 250, "rest_minutes": 60, "reserve": true},
  {"id": "cold-store", "capacity_kw": 100, "rest_minutes": 180, "reserve": true}
]
