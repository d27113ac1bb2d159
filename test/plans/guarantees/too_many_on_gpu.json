{
  "machines": {"cpu": 1000, "gpu": 100},
  "institutions": [
    {"name": "north", "shares": 1, "guarantee": {"gpu": 60}, "projects": [
      {"name": "wind", "shares": 1, "users": [{"name": "ann", "demand": {"cpu": 900}}]}
    ]},
    {"name": "south", "shares": 1, "projects": [
      {"name": "rain", "shares": 1, "users": [
        {"name": "bob", "demand": {"cpu": 900}, "guarantee": {"gpu": 41}}
      ]}
    ]}
  ]
}
