{
  "machines": {"cpu": 900, "gpu": 600},
  "institutions": [
    {"name": "north", "shares": 2, "projects": [
      {"name": "ice", "shares": 1, "cap": {"gpu": 100}, "users": [
        {"name": "ann", "demand": {"cpu": 1000, "gpu": 400}},
        {"name": "bob", "shares": 3, "demand": {"gpu": 400}}
      ]}
    ]},
    {"name": "south", "shares": 1, "projects": [
      {"name": "sea", "shares": 1, "users": [{"name": "di", "demand": {"cpu": 1000, "gpu": 250}}]}
    ]}
  ]
}
