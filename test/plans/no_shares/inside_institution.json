{
  "machines": {"cpu": 1000, "gpu": 1000},
  "institutions": [
    {"name": "north", "shares": 1, "machine_shares": {"gpu": 0}, "projects": [
      {"name": "climate", "shares": 3, "users": [
        {"name": "ann", "demand": {"cpu": 1000, "gpu": 1000},
          "usage": {"cpu": [750], "gpu": [750]}},
        {"name": "bob", "demand": {"cpu": 1000, "gpu": 1000}}
      ]},
      {"name": "quarks", "shares": 1, "users": [
        {"name": "cy", "demand": {"cpu": 1000, "gpu": 1000}}
      ]}
    ]},
    {"name": "south", "shares": 1, "projects": [
      {"name": "genes", "shares": 1, "users": [{"name": "di", "demand": {"cpu": 200, "gpu": 200}}]}
    ]}
  ]
}
