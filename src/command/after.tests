// Updates that are put after others: their waits, the waits that a trim drops, and mistakes.
import server/scenarios { CommandResult, read_file, run_command }
import ../main { check_failure, check_mistake, check_plan, with_tool }
import ../svg

const electric = """
  \{"model": "Wren", "modem": "Modem",
   "buses": ["Backbone", "Drive CAN", "Body CAN"],
   "speeds": \{"Backbone": 1000, "Drive CAN": 100, "Body CAN": 50},
   "controllers": [
    \{"name": "Modem", "buses": ["Backbone"]},
    \{"name": "Display", "buses": ["Backbone"]},
    \{"name": "Gateway", "buses": ["Backbone", "Drive CAN", "Body CAN"], "forwards": true},
    \{"name": "Battery manager", "buses": ["Drive CAN"]},
    \{"name": "Charger", "buses": ["Drive CAN"]},
    \{"name": "Motor", "buses": ["Drive CAN"]},
    \{"name": "Lights", "buses": ["Body CAN"]}]}
  """

const two_trims = """
  \{"model": "Wren", "modem": "Modem", "trims": ["Base", "Plus"],
   "buses": ["Backbone", "Roof LIN"],
   "speeds": \{"Backbone": 100, "Roof LIN": 10},
   "controllers": [
    \{"name": "Modem", "buses": ["Backbone"]},
    \{"name": "Display", "buses": ["Backbone"]},
    \{"name": "Amplifier", "buses": ["Backbone"], "trims": ["Plus"]},
    \{"name": "Radio", "buses": ["Backbone"]},
    \{"name": "Roof", "buses": ["Backbone", "Roof LIN"], "forwards": true, "trims": ["Plus"]},
    \{"name": "Sensor, rain", "buses": ["Roof LIN"]},
    \{"name": "Wipers", "buses": ["Backbone"]}]}
  """

// Base has the sensor, but not the only gateway to it.
const rain_sensor = """
  \{"model": "Wren", "modem": "Modem", "trims": ["Base", "Plus"],
   "buses": ["Backbone", "Roof LIN"],
   "speeds": \{"Backbone": 100, "Roof LIN": 10},
   "controllers": [
    \{"name": "Modem", "buses": ["Backbone"]},
    \{"name": "Wipers", "buses": ["Backbone"]},
    \{"name": "Roof", "buses": ["Backbone", "Roof LIN"], "forwards": true, "trims": ["Plus"]},
    \{"name": "Rain sensor", "buses": ["Roof LIN"]}]}
  """

test "an update waits for one that it's after, restart included" with scenarios {
  updates = """
    \{"updates": [
      \{"controller": "Charger", "bytes": 3000, "restart": 5, "after": ["Battery manager"]},
      \{"controller": "Battery manager", "bytes": 2000, "restart": 15}]}
    """
  check_plan(electric, updates, """
    Wren: Standard
    Controller       Start    Sent     Done     Slowest bus
    Battery manager  0:00:00  0:00:20  0:00:35  [Drive CAN]
    Charger          0:00:35  0:01:05  0:01:10  [Drive CAN]
    Total 0:01:10

    """)
}

test "the timeline shows the times that `after` leads to" with scenarios {
  updates = """
    \{"updates": [
      \{"controller": "Charger", "bytes": 3000, "restart": 5, "after": ["Battery manager"]},
      \{"controller": "Battery manager", "bytes": 2000, "restart": 15}]}
    """
  with_tool(electric, updates, () => {
    picture = run_command("car.json --campaign spring.json").stdout
    expect svg.groups(picture, "update").map(group => svg.texts(group)) == [
      ["Battery manager", "0:00:00", "0:00:20", "0:00:35"],
      ["Charger", "0:00:35", "0:01:05", "0:01:10"],
    ]
  })
}

test "an update may be after several, and others use its bus meanwhile" with scenarios {
  updates = """
    \{"updates": [
      \{"controller": "Charger", "bytes": 500, "restart": 2, "after": [" battery  MANAGER", "Lights"]},
      \{"controller": "Battery manager", "bytes": 1000, "restart": 4},
      \{"controller": "Motor", "bytes": 2500, "after": []},
      \{"controller": "Lights", "bytes": 400, "restart": 12},
      \{"controller": "Display", "bytes": 1800, "restart": 3, "after": ["Charger"]}]}
    """
  check_plan(electric, updates, """
    Wren: Standard
    Controller       Start    Sent     Done     Slowest bus
    Battery manager  0:00:00  0:00:10  0:00:14  [Drive CAN]
    Lights           0:00:00  0:00:08  0:00:20  [Body CAN]
    Motor            0:00:10  0:00:40  0:00:40  [Drive CAN]
    Charger          0:00:20  0:00:25  0:00:27  [Drive CAN]
    Display          0:00:27  0:00:29  0:00:32  [Backbone]
    Total 0:00:40

    """)
}

test "a gateway or the modem waits for its `after` as well as for what it passes on"
    with scenarios {
  updates = """
    \{"updates": [
      \{"controller": "Modem", "bytes": 5000, "restart": 60, "after": ["Lights"]},
      \{"controller": "Gateway", "bytes": 2000, "restart": 30, "after": ["Display"]},
      \{"controller": "Display", "bytes": 9500, "restart": 45},
      \{"controller": "Lights", "bytes": 500, "restart": 5},
      \{"controller": "Motor", "bytes": 100, "restart": 1, "after": ["Lights"]}]}
    """
  check_plan(electric, updates, """
    Wren: Standard
    Controller  Start    Sent     Done     Slowest bus
    Display     0:00:00  0:00:10  0:00:55  [Backbone]
    Lights      0:00:00  0:00:10  0:00:15  [Body CAN]
    Motor       0:00:15  0:00:16  0:00:17  [Drive CAN]
    Gateway     0:00:55  0:00:57  0:01:27  [Backbone]
    Modem       0:01:27  0:01:27  0:02:27  modem
    Total 0:02:27

    """)
}

test "once it's ready, an update on a slower route takes its turn ahead of one under way"
    with scenarios {
  source = """
    \{"model": "Wren", "modem": "Modem",
     "buses": ["Backbone", "Body CAN"],
     "speeds": \{"Backbone": 3, "Body CAN": 1},
     "controllers": [
      \{"name": "Modem", "buses": ["Backbone"]},
      \{"name": "Gateway", "buses": ["Backbone", "Body CAN"], "forwards": true},
      \{"name": "Display", "buses": ["Backbone"]},
      \{"name": "Radio", "buses": ["Backbone"]},
      \{"name": "Lights", "buses": ["Body CAN"]}]}
    """
  updates = """
    \{"updates": [
      \{"controller": "Radio", "bytes": 3, "restart": 3},
      \{"controller": "Lights", "bytes": 2, "after": ["Radio"]},
      \{"controller": "Display", "bytes": 30}]}
    """
  check_plan(source, updates, """
    Wren: Standard
    Controller  Start    Sent     Done     Slowest bus
    Radio       0:00:00  0:00:01  0:00:04  [Backbone]
    Display     0:00:01  0:00:12  0:00:12  [Backbone]
    Lights      0:00:04  0:00:06  0:00:06  [Body CAN]
    Total 0:00:12

    """)
}

test "an update that a trim leaves out holds up none that are after it" with scenarios {
  updates = """
    \{"updates": [
      \{"controller": "Display", "bytes": 300, "restart": 1, "after": ["Amplifier"]},
      \{"controller": "Amplifier", "bytes": 200, "restart": 3, "after": ["Radio"]},
      \{"controller": "Radio", "bytes": 450, "restart": 10},
      \{"controller": "Wipers", "bytes": 100, "after": ["Sensor, rain"]},
      \{"controller": "Sensor, rain", "bytes": 50, "restart": 20}]}
    """
  check_plan(two_trims, updates, """
    Wren: Base
    Controller  Start    Sent     Done     Slowest bus
    Display     0:00:00  0:00:03  0:00:04  [Backbone]
    Radio       0:00:03  0:00:08  0:00:18  [Backbone]
    Wipers      0:00:07  0:00:09  0:00:09  [Backbone]
    Unreachable: "Sensor, rain"
    Display goes ahead without Amplifier
    Wipers goes ahead without "Sensor, rain"
    Total 0:00:18

    Wren: Plus
    Controller      Start    Sent     Done     Slowest bus
    Radio           0:00:00  0:00:05  0:00:15  [Backbone]
    "Sensor, rain"  0:00:00  0:00:05  0:00:25  [Roof LIN]
    Amplifier       0:00:15  0:00:17  0:00:20  [Backbone]
    Display         0:00:20  0:00:23  0:00:24  [Backbone]
    Wipers          0:00:25  0:00:26  0:00:26  [Backbone]
    Total 0:00:26

    """)
}

test "a plan says so when a trim has another controller in place of the awaited one"
    with scenarios {
  source = """
    \{"model": "Wren", "modem": "Modem", "trims": ["Base", "Plus"],
     "buses": ["Backbone", "Body CAN"],
     "speeds": \{"Backbone": 100000, "Body CAN": 10000},
     "controllers": [
      \{"name": "Modem", "buses": ["Backbone"]},
      \{"name": "Gateway", "buses": ["Backbone", "Body CAN"], "forwards": true},
      \{"name": "Lights", "buses": ["Body CAN"]},
      \{"name": "Battery", "buses": ["Body CAN"], "trims": ["Base"]},
      \{"name": "Battery (Plus)", "buses": ["Backbone"], "trims": ["Plus"]},
      \{"name": "Charger", "buses": ["Backbone"]}]}
    """
  updates = """
    \{"updates": [
      \{"controller": "Battery", "bytes": 100000, "restart": 20},
      \{"controller": "Battery (Plus)", "bytes": 1000000, "restart": 50},
      \{"controller": "Charger", "bytes": 500000, "after": ["Battery"]}]}
    """
  check_plan(source, updates, """
    Wren: Base
    Controller  Start    Sent     Done     Slowest bus
    Battery     0:00:00  0:00:10  0:00:30  [Body CAN]
    Charger     0:00:30  0:00:35  0:00:35  [Backbone]
    Total 0:00:35

    Wren: Plus
    Controller      Start    Sent     Done     Slowest bus
    Battery (Plus)  0:00:00  0:00:10  0:01:00  [Backbone]
    Charger         0:00:10  0:00:15  0:00:15  [Backbone]
    Charger goes ahead without Battery
    Total 0:01:00

    """)
}

test "the modem goes ahead without an update that it can't reach" with scenarios {
  updates = """
    \{"updates": [
      \{"controller": "Modem", "bytes": 1000000000000, "restart": 90061, "after": ["Rain sensor"]},
      \{"controller": "Rain sensor", "bytes": 25, "restart": 2}]}
    """
  check_plan(rain_sensor, updates, """
    Wren: Base
    Controller  Start    Sent     Done      Slowest bus
    Modem       0:00:00  0:00:00  25:01:01  modem
    Unreachable: Rain sensor
    Modem goes ahead without Rain sensor
    Total 25:01:01

    Wren: Plus
    Controller   Start    Sent     Done      Slowest bus
    Rain sensor  0:00:00  0:00:03  0:00:05   [Roof LIN]
    Modem        0:00:05  0:00:05  25:01:06  modem
    Total 25:01:06

    """)
}

test "dropped waits go in campaign order, in the text and in the timeline" with scenarios {
  source = """
    \{"model": "Wren", "modem": "Modem", "trims": ["Base", "Plus"],
     "buses": ["Backbone", "Radar CAN"],
     "speeds": \{"Backbone": 100, "Radar CAN": 10},
     "controllers": [
      \{"name": "Modem", "buses": ["Backbone"]},
      \{"name": "Display", "buses": ["Backbone"]},
      \{"name": "Brakes", "buses": ["Backbone"]},
      \{"name": "Camera", "buses": ["Backbone"], "trims": ["Plus"]},
      \{"name": "Driving computer", "buses": ["Backbone", "Radar CAN"], "forwards": true, "trims": ["Plus"]},
      \{"name": "Radar, front", "buses": ["Radar CAN"]}]}
    """
  updates = """
    \{"updates": [
      \{"controller": "Display", "bytes": 200, "after": ["Brakes", "Camera"]},
      \{"controller": "Radar, front", "bytes": 50, "restart": 5, "after": ["Camera"]},
      \{"controller": "Camera", "bytes": 300, "restart": 2},
      \{"controller": "Brakes", "bytes": 400, "restart": 6, "after": ["Camera", "Radar, front"]}]}
    """
  check_plan(source, updates, """
    Wren: Base
    Controller  Start    Sent     Done     Slowest bus
    Brakes      0:00:00  0:00:04  0:00:10  [Backbone]
    Display     0:00:10  0:00:12  0:00:12  [Backbone]
    Unreachable: "Radar, front"
    Display goes ahead without Camera
    Brakes goes ahead without "Radar, front", Camera
    Total 0:00:12

    Wren: Plus
    Controller      Start    Sent     Done     Slowest bus
    Camera          0:00:00  0:00:03  0:00:05  [Backbone]
    "Radar, front"  0:00:05  0:00:10  0:00:15  [Radar CAN]
    Brakes          0:00:15  0:00:19  0:00:25  [Backbone]
    Display         0:00:25  0:00:27  0:00:27  [Backbone]
    Total 0:00:27

    """)

  with_tool(source, updates, () => {
    picture = run_command("car.json --campaign spring.json").stdout
    expect svg.groups(picture, "outcome").map(group => svg.texts(group)) == [
      [
        `Unreachable: "Radar, front"`,
        "Display goes ahead without Camera",
        `Brakes goes ahead without "Radar, front", Camera`,
        "Total 0:00:12",
      ],
      ["Total 0:00:27"],
    ]
  })
}

test "an update can't be after a controller that has no update" with scenarios {
  updates = """
    \{"updates": [
      \{"controller": "Charger", "bytes": 3000, "restart": 5, "after": ["Battery manager"]},
      \{"controller": "Motor", "bytes": 2000}]}
    """
  check_mistake(
    electric,
    updates,
    "--plan",
    `the "after" of "Charger" names the controller "Battery manager", which has no update`,
  )
}

test "an update can't be after itself" with scenarios {
  updates = """
    \{"updates": [
      \{"controller": "Motor", "bytes": 2000},
      \{"controller": "Charger", "bytes": 3000, "restart": 5, "after": ["Motor", "Charger"]}]}
    """
  check_mistake(electric, updates, "--plan", `the "after" of "Charger" names its own controller`)
}

test "a circle is a mistake even in a trim that lacks part of it" with scenarios {
  updates = """
    \{"updates": [
      \{"controller": "Display", "bytes": 300, "restart": 1, "after": ["Amplifier"]},
      \{"controller": "Amplifier", "bytes": 200, "restart": 3, "after": ["Radio"]},
      \{"controller": "Radio", "bytes": 450, "restart": 10, "after": ["Display"]},
      \{"controller": "Wipers", "bytes": 100}]}
    """
  message = `the "after" lists go round in a circle: `
    + `"Display" is after "Amplifier", which is after "Radio", which is after "Display"`
  check_mistake(two_trims, updates, each("--plan --trim Base", "--plan", "--trim Base"), message)
}

test "a clash with a gateway's wait is a mistake only in the trims that have it" with scenarios {
  updates = """
    \{"updates": [
      \{"controller": "Sensor, rain", "bytes": 50, "after": ["Roof"]},
      \{"controller": "Roof", "bytes": 100}]}
    """
  message = `in the trim "Plus", updates wait in a circle: `
    + `"Sensor, rain" is after "Roof", which passes on the update for "Sensor, rain"`
  with_tool(two_trims, updates, () => {
    for options in ["--plan", "--plan --trim Plus", "", "--out out"] {
      check_failure("car.json --campaign spring.json {options}", 1, message)
    }

    expect read_file("out") is none
    expect run_command("car.json --campaign spring.json --plan --trim Base") == CommandResult {
      stdout: """
        Wren: Base
        Controller  Start  Sent  Done  Slowest bus
        Unreachable: "Sensor, rain"
        Total 0:00:00

        """,
    }
  })
}

test "a clash by way of another update is a mistake only in the trims that have it" with scenarios {
  updates = """
    \{"updates": [
      \{"controller": "Rain sensor", "bytes": 50, "after": ["Wipers"]},
      \{"controller": "Wipers", "bytes": 250, "restart": 4, "after": ["Roof"]},
      \{"controller": "Roof", "bytes": 100}]}
    """
  message = `in the trim "Plus", updates wait in a circle: "Rain sensor" is after "Wipers", `
    + `which is after "Roof", which passes on the update for "Rain sensor"`
  with_tool(rain_sensor, updates, () => {
    check_failure("car.json --campaign spring.json --plan", 1, message)
    expect run_command("car.json --campaign spring.json --plan --trim base") == CommandResult {
      stdout: """
        Wren: Base
        Controller  Start    Sent     Done     Slowest bus
        Wipers      0:00:00  0:00:03  0:00:07  [Backbone]
        Unreachable: Rain sensor
        Wipers goes ahead without Roof
        Total 0:00:07

        """,
    }
  })
}
