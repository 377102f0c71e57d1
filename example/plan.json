{
  "period": {"first_day": "2024-02-26", "last_day": "2024-03-03"},
  "record_minutes": 60,
  "rush_hours": [7, 8, 15, 16],
  "policies": [
    {
      "name": "cautious",
      "calm_minutes": 60,
      "classes": {
        "car": {"limit": 28, "sectors": [{"from": 225, "to": 315, "limit": 25}]},
        "truck": {"limit": 22, "sectors": [{"from": 225, "to": 315, "limit": 18}]}
      }
    },
    {
      "name": "relaxed",
      "calm_minutes": 20,
      "classes": {"car": {"limit": 30}, "truck": {"limit": 25}}
    }
  ]
}
