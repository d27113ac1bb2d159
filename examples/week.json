{
  "machines": {"cpu": 120000, "gpu": 6000},
  "weekly_fade_percent": 50,
  "institutions": [
    {"name": "north", "shares": 2, "projects": [
      {"name": "climate", "shares": 3, "users": [
        {"name": "ann", "demand": {"cpu": 90000, "gpu": 500}, "usage": {"cpu": [64000, 48000]}},
        {"name": "bob", "demand": {"cpu": 4000}, "usage": {"cpu": [8000]}}
      ]},
      {"name": "quarks", "shares": 1, "cap": {"gpu": 1000}, "users": [
        {"name": "cy", "demand": {"cpu": 50000, "gpu": 4000}}
      ]}
    ]},
    {"name": "south", "shares": 1, "machine_shares": {"gpu": 4}, "projects": [
      {"name": "genomes", "shares": 1, "users": [
        {"name": "di", "shares": 2, "demand": {"cpu": 60000, "gpu": 3000}},
        {"name": "eve", "demand": {"cpu": 30000}, "cap": {"cpu": 10000}}
      ]},
      {"name": "stars", "shares": 1, "users": [
        {"name": "fay", "demand": {"cpu": 5000, "gpu": 200}, "usage": {"gpu": [0, 2000]}}
      ]}
    ]}
  ]
}
