{
  "model": "Wren",
  "modem": "Modem",
  "trims": ["Base", "Plus"],
  "buses": ["Backbone", "Body CAN", "Door LIN"],
  "controllers": [
    {"name": "Modem", "buses": ["Backbone"]},
    {"name": "Radio", "buses": ["Backbone"]},
    {"name": "Gateway", "buses": ["Backbone", "Body CAN"], "forwards": true},
    {"name": "Lights", "buses": ["Body CAN", "Door LIN"]},
    {"name": "Door", "buses": ["Body CAN", "Door LIN"], "forwards": true, "trims": ["Plus"]},
    {"name": "Mirror", "buses": ["Door LIN"]}
  ]
}
