// The left-to-right marks around Hebrew and Arabic names.
import server/scenarios { run_command }
import ../main { check_mistake, check_plan, check_routes, with_tool }
import ../samples { spring_campaign, wren_listing }
import ../svg

// Each | stands for a left-to-right mark.
fn with_marks(text: Str) -> Text { text.replace("|", "\u{200e}") }

test "a Hebrew name is between left-to-right marks, so its times stay in their columns"
    with scenarios {
  expected = """
    Wren: Standard
    Controller  Start    Sent     Done     Slowest bus
    Lights      0:00:00  0:01:00  0:01:00  [Body CAN]
    |שער|         0:01:00  0:01:03  0:01:33  [Backbone]
    Total 0:01:33

    """
  check_plan(
    wren_listing.replace("Gateway", "שער"),
    spring_campaign.replace("Gateway", "שער"),
    with_marks(expected),
  )
}

test "left-to-right marks go outside a name's quotes, and inside a bus's brackets" with scenarios {
  source = """
    \{"model": "Wren", "modem": "Modem", "buses": ["Backbone", "ناقل"],
     "controllers": [
      \{"name": "Modem", "buses": ["Backbone"]},
      \{"name": "שער", "buses": ["Backbone", "ناقل"], "forwards": true},
      \{"name": "דלת", "buses": ["ناقل"]},
      \{"name": "12V charger", "buses": ["ناقل"]},
      \{"name": "ABS בקר", "buses": ["ناقل"]},
      \{"name": "מנוע, ECU", "buses": ["ناقل"]}]}
    """
  expected = """
    Wren: Standard
    Modem        modem
    |שער|          0 gateways  Modem > [Backbone]
    |דלת|          1 gateway   Modem > [Backbone] > |שער| > [|ناقل|]
    12V charger  1 gateway   Modem > [Backbone] > |שער| > [|ناقل|]
    |ABS בקר|      1 gateway   Modem > [Backbone] > |שער| > [|ناقل|]
    |"מנוע, ECU"|  1 gateway   Modem > [Backbone] > |שער| > [|ناقل|]
    |שער| is the only way to |דלת|, 12V charger, |ABS בקר|, |"מנוע, ECU"|

    """
  check_routes(source, with_marks(expected))
}

test "tables, tooltips and timelines have left-to-right marks, but titles and maps don't"
    with scenarios {
  source =
    wren_listing.replace("Wren", "דרור").replace("Gateway", "שער").replace("Body CAN", "ناقل")
  with_tool(source, spring_campaign.replace("Gateway", "שער"), () => {
    picture = run_command("car.json --campaign spring.json").stdout
    route = with_marks("Modem > [Backbone] > |שער| > [|ناقل|]")
    boxes = svg.groups(picture, "controller")
    expect svg.texts(svg.groups(picture, "footer")[0]).has(route)
    expect svg.tooltip(boxes[2]) == "{route} > Lights"
    expect svg.texts(svg.groups(picture, "update")[1])[0] == with_marks("|שער|")

    expect picture.contains("<title>דרור: update routes")
      and svg.texts(picture)[0] == "דרור: Standard"
    expect svg.name(boxes[1]) == "שער" and svg.texts(svg.groups(picture, "bus")[1])[0] == "ناقل"
  })
}

test "a name that's copied with its left-to-right marks is refused" with scenarios {
  (name, problem) = (with_marks("|שער|"), "can't contain control characters")
  check_mistake(
    wren_listing.replace("Gateway", name),
    spring_campaign,
    "",
    "\"controllers[1].name\": {problem}",
  )
  check_mistake(
    wren_listing.replace("Gateway", "שער"),
    spring_campaign.replace("Gateway", name),
    "",
    "in the campaign: \"updates[0].controller\": {problem}",
  )
}
