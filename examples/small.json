{
  "machines": {"cpu": 1200},
  "institutions": [
    {"name": "north", "shares": 1, "projects": [
      {"name": "climate", "shares": 1, "users": [
        {"name": "ann", "shares": 2, "demand": {"cpu": 1000}},
        {"name": "bob", "demand": {"cpu": 1000}, "usage": {"cpu": [1200]}}
      ]},
      {"name": "quarks", "shares": 1, "users": [
        {"name": "cy", "demand": {"cpu": 300}}
      ]}
    ]}
  ]
}
