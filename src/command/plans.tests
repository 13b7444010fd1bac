// A campaign's plan, as --plan prints it and as the timeline draws it.
import server/scenarios { CommandResult, read_file, run_command }
import ../listing
import ../main { check_plan, with_tool }
import ../proofread
import ../samples { spring_campaign, wren_listing }
import ../svg

test "a plan has a gateway wait for the update that crosses it" with scenarios {
  check_plan(wren_listing, spring_campaign, """
    Wren: Standard
    Controller  Start    Sent     Done     Slowest bus
    Lights      0:00:00  0:01:00  0:01:00  [Body CAN]
    Gateway     0:01:00  0:01:03  0:01:33  [Backbone]
    Total 0:01:33

    """)
}

test "updates share buses, slowest route first, and the modem comes last" with scenarios {
  source = """
    \{"model": "Wren", "modem": "Modem",
     "buses": ["Backbone", "Body CAN", "Drive CAN", "Door LIN"],
     "speeds": \{"Backbone": 1000, "Body CAN": 100, "Drive CAN": 100, "Door LIN": 10},
     "controllers": [
      \{"name": "Modem", "buses": ["Backbone"]},
      \{"name": "Display", "buses": ["Backbone"]},
      \{"name": "Gateway", "buses": ["Backbone", "Body CAN", "Drive CAN"], "forwards": true},
      \{"name": "Door", "buses": ["Body CAN", "Door LIN"], "forwards": true},
      \{"name": "Mirror", "buses": ["Door LIN"]},
      \{"name": "Lights", "buses": ["Body CAN"]},
      \{"name": "Brakes", "buses": ["Drive CAN"]},
      \{"name": "Motor", "buses": ["Drive CAN"]}]}
    """
  updates = """
    \{"updates": [
      \{"controller": "Modem", "bytes": 5000, "restart": 60},
      \{"controller": "Gateway", "bytes": 1001, "restart": 20},
      \{"controller": "Display", "bytes": 8000, "restart": 5},
      \{"controller": "Door", "bytes": 300, "restart": 4},
      \{"controller": "Motor", "bytes": 550, "restart": 10},
      \{"controller": "Brakes", "bytes": 450, "restart": 2},
      \{"controller": "Lights", "bytes": 900},
      \{"controller": "Mirror", "bytes": 200, "restart": 3}]}
    """
  check_plan(source, updates, """
    Wren: Standard
    Controller  Start    Sent     Done     Slowest bus
    Display     0:00:00  0:00:10  0:00:15  [Backbone]
    Motor       0:00:00  0:00:06  0:00:16  [Drive CAN]
    Lights      0:00:00  0:00:10  0:00:10  [Body CAN]
    Mirror      0:00:00  0:00:20  0:00:23  [Door LIN]
    Brakes      0:00:05  0:00:10  0:00:12  [Drive CAN]
    Door        0:00:23  0:00:26  0:00:30  [Body CAN]
    Gateway     0:00:30  0:00:32  0:00:52  [Backbone]
    Modem       0:00:52  0:00:52  0:01:52  modem
    Total 0:01:52

    """)
}

test "a plan may last for millions of hours" with scenarios {
  source = """
    \{"model": "Wren", "modem": "Modem",
     "buses": ["Backbone", "Body CAN"],
     "speeds": \{"Backbone": 3, "Body CAN": 1},
     "controllers": [
      \{"name": "Modem", "buses": ["Backbone"]},
      \{"name": "Gateway", "buses": ["Backbone", "Body CAN"], "forwards": true},
      \{"name": "Display", "buses": ["Backbone"]},
      \{"name": "Lights", "buses": ["Body CAN"]}]}
    """
  updates = """
    \{"updates": [
      \{"controller": "Display", "bytes": 1000000000000},
      \{"controller": "Gateway", "bytes": 4, "restart": 1000000000000},
      \{"controller": "Lights", "bytes": 1000000000000, "restart": 1}]}
    """
  check_plan(source, updates, """
    Wren: Standard
    Controller  Start            Sent             Done             Slowest bus
    Display     0:00:00          138888888:53:20  138888888:53:20  [Backbone]
    Lights      0:00:00          277777777:46:40  277777777:46:41  [Body CAN]
    Gateway     277777777:46:41  277777777:46:43  555555555:33:23  [Backbone]
    Total 555555555:33:23

    """)
}

const three_trims = """
  \{"model": "Wren", "modem": "Modem", "trims": ["Fleet", "Base", "Plus"],
   "buses": ["Backbone", "CAN, body", "Roof LIN"],
   "speeds": \{"Backbone": 100, "CAN, body": 100, "Roof LIN": 10},
   "controllers": [
    \{"name": "Modem", "buses": ["Backbone"], "trims": ["Base", "Plus"]},
    \{"name": "Gateway", "buses": ["Backbone", "CAN, body"], "forwards": true},
    \{"name": "Backup", "buses": ["Backbone", "CAN, body"], "forwards": true, "trims": ["Plus"]},
    \{"name": "Door, left", "buses": ["CAN, body"]},
    \{"name": "Roof", "buses": ["CAN, body", "Roof LIN"], "forwards": true, "trims": ["Plus"]},
    \{"name": "Sensor, rain", "buses": ["Roof LIN"]}]}
  """

const five_updates = """
  \{"updates": [
    \{"controller": "Sensor, rain", "bytes": 100, "restart": 5},
    \{"controller": "Gateway", "bytes": 200, "restart": 10},
    \{"controller": "Door, left", "bytes": 450, "restart": 1},
    \{"controller": "Backup", "bytes": 90, "restart": 30},
    \{"controller": "Modem", "bytes": 1, "restart": 7}]}
  """

test "each trim has its own plan, and its own unreachable list" with scenarios {
  check_plan(three_trims, five_updates, """
    Wren: Fleet
    Controller  Start  Sent  Done  Slowest bus
    Unreachable: "Sensor, rain", Gateway, "Door, left"
    Total 0:00:00

    Wren: Base
    Controller    Start    Sent     Done     Slowest bus
    "Door, left"  0:00:00  0:00:05  0:00:06  [Backbone]
    Gateway       0:00:06  0:00:08  0:00:18  [Backbone]
    Modem         0:00:18  0:00:18  0:00:25  modem
    Unreachable: "Sensor, rain"
    Total 0:00:25

    Wren: Plus
    Controller      Start    Sent     Done     Slowest bus
    "Sensor, rain"  0:00:00  0:00:10  0:00:15  [Roof LIN]
    "Door, left"    0:00:00  0:00:05  0:00:06  [Backbone]
    Backup          0:00:05  0:00:06  0:00:36  [Backbone]
    Gateway         0:00:15  0:00:17  0:00:27  [Backbone]
    Modem           0:00:36  0:00:36  0:00:43  modem
    Total 0:00:43

    """)
}

test "a plan can be of one trim, and can be saved" with scenarios {
  with_tool(three_trims, five_updates, () => {
    whole = run_command("- --campaign spring.json --plan", input: three_trims).stdout
    plans = ["Fleet", "base", "Plus"].map(trim => {
      expect run_command("car.json --campaign spring.json --plan -t {trim} -o out")
        == CommandResult {}
      read_file("out") else panic("it was saved")
    })

    expect plans.join("\n") == whole
  })
}

test "with --campaign, each sheet gains a timeline below its tables, and is otherwise the same"
    with scenarios {
  with_tool(three_trims, five_updates, () => {
    expect run_command("car.json --campaign spring.json --out spring.svg") == CommandResult {}
    picture = read_file("spring.svg") else panic("it was saved")
    car = listing.parse(three_trims)
    proofread.page(car, [0, 1, 2], picture)

    plain = svg.sheets(run_command("car.json").stdout)
    for trim, sheet in svg.sheets(picture) {
      // The first line is the paper, which has grown.
      (above, some(timeline)) = sheet.cut_text("<g class='timeline'>") else panic("it has one")
      expect "{above}</g>".lines()[1..] == plain[trim].lines()[1..]
      tables_end =
        svg.elements(above, "text").map(line => line.at("y")).max() else panic("it has text")
      paper = svg.elements(sheet, "rect")[0]
      expect svg.elements(timeline, "text")
        .all(line => tables_end + 24 < line.at("y") < paper.at("height") - 24)

      options = "--campaign spring.json --trim {car.trims[trim]}"
      expect svg.sheets(run_command("car.json {options}").stdout) == [sheet]
    }

    expect svg.groups(picture, "outcome").map(group => svg.texts(group)) == [
      [`Unreachable: "Sensor, rain", Gateway, "Door, left"`, "Total 0:00:00"],
      [`Unreachable: "Sensor, rain"`, "Total 0:00:25"],
      ["Total 0:00:43"],
    ]
    expect svg.groups(svg.sheets(picture)[1], "update").map(group => svg.texts(group)) == [
      [`"Door, left"`, "0:00:00", "0:00:05", "0:00:06"],
      ["Gateway", "0:00:06", "0:00:08", "0:00:18"],
      ["Modem", "0:00:18", "0:00:18", "0:00:25"],
    ]
  })
}
