{
  "machines": {"cpu": 2000},
  "institutions": [
    {"name": "north", "shares": 1, "projects": [
      {"name": "storms", "shares": 1, "guarantee": {"cpu": 700}, "users": [
        {"name": "ann", "demand": {"cpu": 900}, "usage": {"cpu": [1000]}},
        {"name": "bob", "demand": {"cpu": 100}}
      ]},
      {"name": "quarks", "shares": 1, "users": [{"name": "cy", "demand": {"cpu": 900}}]},
      {"name": "stars", "shares": 2, "users": [{"name": "di", "demand": {"cpu": 900}}]}
    ]},
    {"name": "south", "shares": 1, "projects": [
      {"name": "genes", "shares": 1, "users": [
        {"name": "eve", "demand": {"cpu": 5000}, "usage": {"cpu": [1000]}}
      ]}
    ]}
  ]
}
