// The quotes around a name that could be misread in a list or a route.
import server/scenarios
import ../main { check_routes }

test "a name with a comma is quoted, so that it reads as one controller" with scenarios {
  source = """
    \{"model": "Wren", "modem": "Modem", "buses": ["Backbone", "Body CAN"],
     "controllers": [
      \{"name": "Modem", "buses": ["Backbone"]},
      \{"name": "Gateway", "buses": ["Backbone", "Body CAN"], "forwards": true},
      \{"name": "Door, left", "buses": ["Body CAN"]},
      \{"name": "Door, right", "buses": ["Body CAN"]},
      \{"name": "Horn", "buses": ["Body CAN"]}]}
    """
  check_routes(source, """
    Wren: Standard
    Modem          modem
    Gateway        0 gateways  Modem > [Backbone]
    "Door, left"   1 gateway   Modem > [Backbone] > Gateway > [Body CAN]
    "Door, right"  1 gateway   Modem > [Backbone] > Gateway > [Body CAN]
    Horn           1 gateway   Modem > [Backbone] > Gateway > [Body CAN]
    Gateway is the only way to "Door, left", "Door, right", Horn

    """)
}

test "a name with a bracket or a > is quoted, and a bus's brackets go outside its quotes"
    with scenarios {
  source = """
    \{"model": "Wren", "modem": "Modem [5G]", "buses": ["Backbone", "CAN, rear", "LIN 2]"],
     "controllers": [
      \{"name": "Modem [5G]", "buses": ["Backbone"]},
      \{"name": "ETH>CAN", "buses": ["Backbone", "CAN, rear"], "forwards": true},
      \{"name": "Tailgate", "buses": ["CAN, rear", "LIN 2]"], "forwards": true},
      \{"name": "Latch", "buses": ["LIN 2]"]}]}
    """
  check_routes(source, """
    Wren: Standard
    "Modem [5G]"  modem
    "ETH>CAN"     0 gateways  "Modem [5G]" > [Backbone]
    Tailgate      1 gateway   "Modem [5G]" > [Backbone] > "ETH>CAN" > ["CAN, rear"]
    Latch         2 gateways  "Modem [5G]" > [Backbone] > "ETH>CAN" > ["CAN, rear"] > Tailgate > ["LIN 2]"]
    "ETH>CAN" is the only way to Tailgate, Latch
    Tailgate is the only way to Latch

    """)
}

test "a quote is doubled inside quotes, and only one that begins a name calls for them"
    with scenarios {
  source = """
    \{"model": "Wren", "modem": "Modem", "buses": ["Backbone", "Media"],
     "controllers": [
      \{"name": "Modem", "buses": ["Backbone"]},
      \{"name": "Head unit", "buses": ["Backbone", "Media"], "forwards": true},
      \{"name": "15\\" display", "buses": ["Media"]},
      \{"name": "Screen, 8\\" rear", "buses": ["Media"]},
      \{"name": "\\"Boom\\" amp", "buses": ["Media"]}]}
    """
  check_routes(source, """
    Wren: Standard
    Modem               modem
    Head unit           0 gateways  Modem > [Backbone]
    15" display         1 gateway   Modem > [Backbone] > Head unit > [Media]
    "Screen, 8"" rear"  1 gateway   Modem > [Backbone] > Head unit > [Media]
    \"\"\"Boom"" amp"      1 gateway   Modem > [Backbone] > Head unit > [Media]
    Head unit is the only way to 15" display, "Screen, 8"" rear", \"\"\"Boom"" amp"

    """)
}

test "titles aren't quoted, and each trim's columns line up" with scenarios {
  source = """
    \{"model": "Wren, Mk 2", "modem": "Modem", "trims": ["Base, EU", "Plus [US]"],
     "buses": ["Backbone", "Door LIN"],
     "controllers": [
      \{"name": "Modem", "buses": ["Backbone"]},
      \{"name": "Radio", "buses": ["Backbone"]},
      \{"name": "Door, left", "buses": ["Backbone", "Door LIN"], "forwards": true, "trims": ["Plus [US]"]},
      \{"name": "Mirror, left", "buses": ["Door LIN"]}]}
    """
  check_routes(source, """
    Wren, Mk 2: Base, EU
    Modem           modem
    Radio           0 gateways   Modem > [Backbone]
    "Mirror, left"  unreachable

    Wren, Mk 2: Plus [US]
    Modem           modem
    Radio           0 gateways  Modem > [Backbone]
    "Door, left"    0 gateways  Modem > [Backbone]
    "Mirror, left"  1 gateway   Modem > [Backbone] > "Door, left" > [Door LIN]
    "Door, left" is the only way to "Mirror, left"

    """)
}
