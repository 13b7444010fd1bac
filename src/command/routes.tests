// The text that --routes prints.
import server/scenarios { CommandResult, run_command }
import ../main { check_routes, with_tool }
import ../samples { small_listing }

pub const base_routes = """
  Wren: Base
  Modem    modem
  Radio    0 gateways   Modem > [Backbone]
  Gateway  0 gateways   Modem > [Backbone]
  Lights   1 gateway    Modem > [Backbone] > Gateway > [Body CAN]
  Mirror   unreachable
  Gateway is the only way to Lights
  """

const plus_routes = """
  Wren: Plus
  Modem    modem
  Radio    0 gateways  Modem > [Backbone]
  Gateway  0 gateways  Modem > [Backbone]
  Lights   1 gateway   Modem > [Backbone] > Gateway > [Body CAN]
  Door     1 gateway   Modem > [Backbone] > Gateway > [Body CAN]
  Mirror   2 gateways  Modem > [Backbone] > Gateway > [Body CAN] > Door > [Door LIN]
  Gateway is the only way to Lights, Door, Mirror
  Door is the only way to Mirror
  """

test "prints the routes of every trim, or of one" with scenarios {
  with_tool(small_listing, () => {
    expect run_command("car.json --routes")
      == CommandResult { stdout: "{base_routes}\n\n{plus_routes}\n" }
    expect run_command("car.json -r --trim plus") == CommandResult { stdout: "{plus_routes}\n" }
  })
}

test "among equally short routes, the fastest wins" with scenarios {
  source = """
    \{"model": "Wren", "modem": "Modem",
     "buses": ["Backbone", "Service CAN", "Body CAN", "Door LIN", "Sensor link"],
     "speeds": \{"Backbone": 1000, "Service CAN": 50, "Body CAN": 100, "Door LIN": 10, "Sensor link": 1000},
     "controllers": [
      \{"name": "Modem", "buses": ["Service CAN", "Backbone"]},
      \{"name": "Old gateway", "buses": ["Service CAN", "Body CAN", "Door LIN"], "forwards": true},
      \{"name": "New gateway", "buses": ["Backbone", "Body CAN", "Door LIN", "Sensor link"], "forwards": true},
      \{"name": "Display", "buses": ["Service CAN", "Backbone"]},
      \{"name": "Lights", "buses": ["Body CAN"]},
      \{"name": "Mirror", "buses": ["Door LIN"]},
      \{"name": "Airbags", "buses": ["Sensor link", "Service CAN"]}]}
    """
  check_routes(source, """
    Wren: Standard
    Modem        modem
    Old gateway  0 gateways  Modem > [Service CAN]
    New gateway  0 gateways  Modem > [Backbone]
    Display      0 gateways  Modem > [Backbone]
    Lights       1 gateway   Modem > [Backbone] > New gateway > [Body CAN]
    Mirror       1 gateway   Modem > [Service CAN] > Old gateway > [Door LIN]
    Airbags      0 gateways  Modem > [Service CAN]

    """)
}

test "without speeds, a tie goes to the gateway or the bus that's listed first" with scenarios {
  source = """
    \{"model": "Wren", "modem": " MODEM",
     "buses": ["Backbone", "Service CAN", "Body CAN", "Door LIN", "Spare CAN"],
     "controllers": [
      \{"name": "Horn", "buses": []},
      \{"name": "Old gateway", "buses": ["Body CAN", "Service CAN"], "forwards": true},
      \{"name": "New gateway", "buses": ["Backbone", "Body CAN"], "forwards": true},
      \{"name": "Modem", "buses": ["Backbone", "Service CAN"]},
      \{"name": "Display", "buses": ["Service CAN", "Backbone"]},
      \{"name": "Lights", "buses": ["body  can", "Door\\u00a0LIN"]},
      \{"name": "Mirror", "buses": ["Door LIN"]}]}
    """
  check_routes(source, """
    Wren: Standard
    Horn         unreachable
    Old gateway  0 gateways   Modem > [Service CAN]
    New gateway  0 gateways   Modem > [Backbone]
    Modem        modem
    Display      0 gateways   Modem > [Service CAN]
    Lights       1 gateway    Modem > [Service CAN] > Old gateway > [Body CAN]
    Mirror       unreachable

    """)
}
