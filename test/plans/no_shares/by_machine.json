{
  "machines": {"cpu": 900, "gpu": 100},
  "institutions": [
    {"name": "north", "shares": 1, "machine_shares": {"gpu": 0}, "projects": [
      {"name": "climate", "shares": 1, "users": [
        {"name": "ann", "demand": {"cpu": 1000, "gpu": 80}}
      ]}
    ]},
    {"name": "south", "shares": 2, "projects": [
      {"name": "genes", "shares": 1, "users": [
        {"name": "di", "demand": {"cpu": 1000, "gpu": 200}},
        {"name": "eve", "shares": 0, "machine_shares": {"gpu": 3},
          "demand": {"cpu": 400, "gpu": 200}}
      ]}
    ]}
  ]
}
