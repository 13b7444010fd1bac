{
  "model": "Wren",
  "modem": "Modem",
  "buses": ["Backbone", "Body CAN"],
  "speeds": {"Backbone": 100000, "Body CAN": 10000},
  "controllers": [
    {"name": "Modem", "buses": ["Backbone"]},
    {"name": "Gateway", "buses": ["Backbone", "Body CAN"], "forwards": true},
    {"name": "Lights", "buses": ["Body CAN"]}
  ]
}
