{
  "period": {"first_day": "2021-01-01", "last_day": "2023-12-31"},
  "ferry_period": {"first_day": "2022-07-01", "last_day": "2023-12-31"},
  "record_minutes": 2000000,
  "rush_hours": [7, 8],
  "policies": [{"name": "a", "calm_minutes": 0, "classes": {"car": {"limit": 20}}}]
}
