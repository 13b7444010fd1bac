{
  "updates": [
    {"controller": "Gateway", "bytes": 250000, "restart": 30},
    {"controller": "Lights", "bytes": 600000}
  ]
}
