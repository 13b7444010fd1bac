{
  "model": "Kestrel EV",
  "modem": "Telematics",
  "trims": ["City", "Touring", "Summit"],
  "buses": [
    "Ethernet", "Body CAN", "Cell bus", "Chassis CAN", "Comfort CAN", "Door LIN",
    "Emergency CAN", "Light LIN", "Media CAN", "Powertrain CAN", "Sensor CAN"
  ],
  "controllers": [
    {"name": "Telematics", "buses": ["Ethernet", "Emergency CAN"]},
    {"name": "Emergency call", "buses": ["Emergency CAN"]},
    {"name": "Central gateway", "buses": ["Ethernet", "Powertrain CAN", "Chassis CAN", "Body CAN"], "forwards": true},
    {"name": "Head unit", "buses": ["Ethernet", "Media CAN"], "forwards": true},
    {"name": "Driver display", "buses": ["Ethernet"]},
    {"name": "Driving computer", "buses": ["Ethernet", "Sensor CAN", "Chassis CAN"], "forwards": true, "trims": ["Summit"]},
    {"name": "Amplifier", "buses": ["Media CAN"], "trims": ["Touring", "Summit"]},
    {"name": "Radio tuner", "buses": ["Media CAN"]},
    {"name": "Rear screens", "buses": ["Media CAN"], "trims": ["Summit"]},
    {"name": "Head-up display", "buses": ["Media CAN"], "trims": ["Summit"]},
    {"name": "Front camera", "buses": ["Sensor CAN", "Chassis CAN"]},
    {"name": "Front radar", "buses": ["Sensor CAN"], "trims": ["Touring", "Summit"]},
    {"name": "Corner radars", "buses": ["Sensor CAN"], "trims": ["Summit"]},
    {"name": "Lidar", "buses": ["Sensor CAN"], "trims": ["Summit"]},
    {"name": "Brakes", "buses": ["Chassis CAN", "Powertrain CAN"]},
    {"name": "Steering", "buses": ["Chassis CAN"]},
    {"name": "Airbags", "buses": ["Chassis CAN", "Emergency CAN"]},
    {"name": "Air suspension", "buses": ["Chassis CAN"], "trims": ["Summit"]},
    {"name": "Rear inverter", "buses": ["Powertrain CAN"]},
    {"name": "Front inverter", "buses": ["Powertrain CAN"], "trims": ["Touring", "Summit"]},
    {"name": "Charger", "buses": ["Powertrain CAN"]},
    {"name": "Battery manager", "buses": ["Powertrain CAN", "Cell bus"], "forwards": true},
    {"name": "Cell monitor A", "buses": ["Cell bus"]},
    {"name": "Cell monitor B", "buses": ["Cell bus"]},
    {"name": "Cell monitor C", "buses": ["Cell bus"], "trims": ["Touring", "Summit"]},
    {"name": "Body controller", "buses": ["Body CAN", "Comfort CAN", "Light LIN"], "forwards": true},
    {"name": "Climate", "buses": ["Body CAN", "Comfort CAN"], "forwards": true, "trims": ["Touring", "Summit"]},
    {"name": "Keyless entry", "buses": ["Body CAN"]},
    {"name": "Tailgate", "buses": ["Body CAN"], "trims": ["Touring", "Summit"]},
    {"name": "Left headlamp", "buses": ["Light LIN"]},
    {"name": "Right headlamp", "buses": ["Light LIN"]},
    {"name": "Rain sensor", "buses": ["Light LIN"]},
    {"name": "Driver seat", "buses": ["Comfort CAN"], "trims": ["Touring", "Summit"]},
    {"name": "Sunroof", "buses": ["Comfort CAN"], "trims": ["Summit"]},
    {"name": "Door module", "buses": ["Comfort CAN", "Door LIN"], "forwards": true},
    {"name": "Mirrors", "buses": ["Door LIN"]},
    {"name": "Window lifts", "buses": ["Door LIN"]}
  ]
}
