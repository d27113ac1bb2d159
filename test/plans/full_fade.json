{
  "machines": {"gpu": 0, "cpu": 900},
  "weekly_fade_percent": 100,
  "institutions": [
    {"name": "north", "shares": 1, "projects": [
      {"name": "ice", "shares": 1, "users": [
        {"name": "ann", "demand": {"cpu": 1000, "gpu": 5}, "usage": {"cpu": [450]}},
        {"name": "bob", "demand": {"cpu": 1000}, "usage": {"cpu": [0, 90000]}}
      ]}
    ]}
  ]
}
