// The sheets that the command draws, with the layout that its search finds.
import server/scenarios { CommandResult, read_file, run_command }
import ../car { Car }
import ../main { output_for, with_tool }
import ../proofread
import ../samples { small_listing }
import ../svg

test "draws a sheet for each trim, or for one, and prints or saves it" with scenarios {
  with_tool(small_listing, () => {
    both = run_command("car.json").stdout
    expect both.starts_with("<svg ") and both.contains("Wren: Base") and both.contains("Wren: Plus")
    expect run_command("car.json -t Plus -o plus.svg") == CommandResult {}
    plus = read_file("plus.svg") else panic("it was saved")
    expect plus.contains("Wren: Plus") and not plus.contains("Wren: Base")
  })
}

fn check_command(car: Car) {
  with_tool(() => {
    whole = output_for(car)
    proofread.page(car, List.filled_by(car.trims.size, trim => trim), whole)

    // Under --trim, a sheet is the same to the last byte, and so has everything in the same place.
    for trim, sheet in svg.sheets(whole) {
      alone = output_for(car, "--trim {car.trims[trim]}")
      proofread.stacking(alone)
      expect svg.sheets(alone) == [sheet]
    }

    reports = car.trims.map(name => output_for(car, "--routes --trim {name}"))
    for trim, text in reports { proofread.report(car, trim, text) }
    expect output_for(car, "--routes") == reports.join("\n")
  })
}

test "a real car's sheets and reports are right, together or under --trim" with scenarios {
  set_time_limit(120s)
  check_command(each(samples.small(), samples.kestrel()))
}

test "any car's sheets and reports are right, together or under --trim" (seed: Int) with scenarios {
  set_time_limit(120s)
  check_command(samples.random_lineup(seed, max_buses: 5, max_extras: 7))
}

test "a tangled car's sheets and reports are right, though its taps have to hop" with scenarios {
  set_time_limit(120s)

  // Five buses that are each linked to all the others can't be drawn without a crossing.
  var car = samples.sketch("01 02* 03 04 12* 13 14 23* 24 34*")
  car.trims = ["T0", "T1"]
  for id, edit controller in car.controllers {
    controller.trims = if id % 3 == 1 { [0] } else { [0, 1] }
  }

  check_command(car)
  with_tool(() => {
    taps = svg.wires(output_for(car))
    expect taps.any(tap => not tap.hops.is_empty())
  })
}

const idle_gateways = """
  \{"model": "Wren", "modem": "Modem", "trims": ["Base", "Plus"],
   "buses": ["Backbone", "Body CAN", "Media CAN", "Roof LIN"],
   "controllers": [
    \{"name": "Modem", "buses": ["Backbone"]},
    \{"name": "Gateway", "buses": ["Backbone", "Body CAN"], "forwards": true},
    \{"name": "Backup", "buses": ["Backbone", "Body CAN"], "forwards": true},
    \{"name": "Head unit", "buses": ["Backbone", "Media CAN"], "forwards": true},
    \{"name": "Amplifier", "buses": ["Media CAN"], "trims": ["Plus"]},
    \{"name": "Roof", "buses": ["Body CAN", "Roof LIN"], "forwards": true}]}
  """

test "of the gateways that no route crosses, only one that links others is spare" with scenarios {
  with_tool(idle_gateways, () => {
    expect run_command("car.json --out car.svg") == CommandResult {}
    sheets = svg.sheets(read_file("car.svg") else panic("it was saved"))
    expect sheets.map(sheet => svg.captions(sheet)) == [
      ["modem", "forwards to 1", "spare gateway", "direct", "not fitted", "via 1 gateway"],
      [
        "modem", "forwards to 1", "spare gateway", "only way to 1", "via 1 gateway",
        "via 1 gateway",
      ],
    ]

    expect run_command("car.json --routes --trim Base") == CommandResult {
      stdout: """
        Wren: Base
        Modem      modem
        Gateway    0 gateways  Modem > [Backbone]
        Backup     0 gateways  Modem > [Backbone]
        Head unit  0 gateways  Modem > [Backbone]
        Roof       1 gateway   Modem > [Backbone] > Gateway > [Body CAN]

        """,
    }
  })
}

test "Touring's tables keep each name on one line" with scenarios {
  with_tool(() => {
    footer = svg.groups(output_for(samples.kestrel(), "--trim Touring"), "footer")[0]
    lines = svg.elements(footer, "text").map(line => line.text)
    for (start, end) in [("Battery", "manager"), ("Door", "module"), ("[Light", "LIN]")] {
      expect lines.any(line => line.contains("{start} {end}"))
      expect lines.filter(line => line.ends_with(start) or line.starts_with(end)) == []
    }
  })
}
