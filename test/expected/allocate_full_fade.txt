{
  "gpu": {
    "hours": 0,
    "idle": 0,
    "allowances": {
      "north": 0,
      "north/ice": 0,
      "north/ice/ann": 0,
      "north/ice/bob": 0
    }
  },
  "cpu": {
    "hours": 900,
    "idle": 0,
    "allowances": {
      "north": 900,
      "north/ice": 900,
      "north/ice/ann": 300,
      "north/ice/bob": 600
    }
  }
}
