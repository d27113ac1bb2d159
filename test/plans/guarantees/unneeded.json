{
  "machines": {"cpu": 1200, "gpu": 90},
  "institutions": [
    {"name": "lab", "shares": 1, "projects": [
      {"name": "wind", "shares": 1, "users": [
        {"name": "ann", "demand": {"cpu": 900, "gpu": 90}, "guarantee": {"cpu": 450}},
        {"name": "bob", "demand": {"cpu": 900, "gpu": 90}},
        {"name": "cy", "demand": {"cpu": 100}, "guarantee": {"cpu": 700, "gpu": 80}}
      ]}
    ]}
  ]
}
