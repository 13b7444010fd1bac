# busmap

busmap is for the people at a carmaker who send software updates to its cars. It shows how an update
reaches each of a model's controllers, which gateways it depends on, and which controllers it can't
reach. It can also plan a campaign of several updates, and say how long the car has to stay parked.

- A **controller** is one of the car's computers, such as the one that works the lights.
- A **bus** is a data line that several controllers share.
- A **gateway** is a controller that forwards data between all of its buses, in both directions.
- The **modem** is the controller that receives updates from outside the car.
- A **route** is the way that an update takes from the modem to a controller. It crosses as few
  gateways as it can.
- A **trim** is a version of the model, which may lack some of the controllers.

## Drawing a map

You describe a model in a JSON file, called its listing. This one is `examples/small.json`:

```json
{
  "model": "Wren",
  "modem": "Modem",
  "trims": ["Base", "Plus"],
  "buses": ["Backbone", "Body CAN", "Door LIN"],
  "controllers": [
    {"name": "Modem", "buses": ["Backbone"]},
    {"name": "Radio", "buses": ["Backbone"]},
    {"name": "Gateway", "buses": ["Backbone", "Body CAN"], "forwards": true},
    {"name": "Lights", "buses": ["Body CAN", "Door LIN"]},
    {"name": "Door", "buses": ["Body CAN", "Door LIN"], "forwards": true, "trims": ["Plus"]},
    {"name": "Mirror", "buses": ["Door LIN"]}
  ]
}
```

From the top of the project, build the program and draw the listing:

    stet build -o tmp/busmap
    tmp/busmap examples/small.json --out tmp/small.svg

Open `tmp/small.svg` in a browser. It has a sheet for each trim, on which the buses are horizontal bars
and the controllers are boxes that tap into them. To get the same routes as text, run:

    tmp/busmap examples/small.json --routes

It prints:

    Wren: Base
    Modem    modem
    Radio    0 gateways   Modem > [Backbone]
    Gateway  0 gateways   Modem > [Backbone]
    Lights   1 gateway    Modem > [Backbone] > Gateway > [Body CAN]
    Mirror   unreachable
    Gateway is the only way to Lights

    Wren: Plus
    Modem    modem
    Radio    0 gateways  Modem > [Backbone]
    Gateway  0 gateways  Modem > [Backbone]
    Lights   1 gateway   Modem > [Backbone] > Gateway > [Body CAN]
    Door     1 gateway   Modem > [Backbone] > Gateway > [Body CAN]
    Mirror   2 gateways  Modem > [Backbone] > Gateway > [Body CAN] > Door > [Door LIN]
    Gateway is the only way to Lights, Door, Mirror
    Door is the only way to Mirror

Base has no Door, and Lights doesn't forward, so no update can reach that trim's Mirror.
`examples/kestrel.json` is a listing of a more realistic size.

## Options and exit codes

The command takes the listing's file, or `-` to read it from standard input.

| Option | What it does |
|-|-|
| `-t`, `--trim NAME` | Shows only this trim. |
| `-r`, `--routes` | Lists the routes as text, in place of the picture. |
| `--campaign FILE` | Plans the updates in this file, and adds a timeline to each sheet. |
| `--plan` | Lists the campaign's plan as text, in place of the picture. |
| `-o`, `--out FILE` | Saves to this file, in place of printing. |

It exits with 1 for a mistake in the listing or the campaign, which includes a file that isn't JSON.
It exits with 2 for a wrong option, or a file that it can't read or write. An unreachable controller
is a finding and not an error.

`--out` won't replace a file that may be a listing or a campaign, and exits with 2. That's any file
with the byte for `{` anywhere in it, unless it begins with `<svg`. So other files that have a `{` are
refused too, even a saved `--routes` or `--plan` with one in a name, and have to be deleted first.
No other file is spared. So a listing or a campaign is replaced if it has lost every `{`, begins with
`<svg`, or is in an encoding that spells `{` in another way, such as EBCDIC or UTF-7.

## Writing a listing

A controller forwards only if it says so, and is in every trim unless it names some. A model without
`trims` has one, called Standard. Unknown fields, and names that are repeated or aren't listed, are
refused.

A listing may also have `"speeds": {"Backbone": 100000, "Body CAN": 10000}`, as `examples/wren.json`
does. They're in bytes a second, and have to name every bus once. A route is as fast as its slowest
bus, and among equally short routes the fastest wins.

## Reading a sheet

- A **dot** is a connection. A tap hops over any bar that it doesn't join.
- **Colors and arrows** are the routes, and the color says how many gateways they've crossed so far.
  Gray wiring is on no route.
- An **orange** box is a gateway that's the only way to some controllers. A **pale yellow** one is
  on routes too, but there's a way around it.
- A **spare gateway**, with a yellow outline, has a route but no route crosses it, and at least two
  of its buses each join another controller of this trim, which may be the modem. "Spare" means no
  more than that, and doesn't promise that it could stand in for any gateway. Any other gateway that
  has a route, but that no route crosses, looks like a controller that doesn't forward.
- A **red, dashed** box is unreachable. A **dotted** one holds the place of a controller that this
  trim lacks.
- The tables below the map give each route, and who would be cut off if each gateway failed.
- With `--campaign`, a **timeline** below them has the plan's rows. A bar is thick and dark while the
  update is being sent, and thin and orange while the controller restarts. Each sheet has its own
  time scale. Below the rows are the plan's unreachable list, its "goes ahead without" lines and its
  total.

## Planning a campaign

A campaign is a JSON file with at least one update, and needs a listing that has speeds. This one is
`examples/spring.json`:

```json
{
  "updates": [
    {"controller": "Gateway", "bytes": 250000, "restart": 30},
    {"controller": "Lights", "bytes": 600000}
  ]
}
```

In `examples/wren.json`, Lights is behind Gateway. To plan the campaign for that car, run:

    tmp/busmap examples/wren.json --campaign examples/spring.json --plan

It prints:

    Wren: Standard
    Controller  Start    Sent     Done     Slowest bus
    Lights      0:00:00  0:01:00  0:01:00  [Body CAN]
    Gateway     0:01:00  0:01:03  0:01:33  [Backbone]
    Total 0:01:33

Rows go by start, and then in campaign order. Of equally slow buses, the one nearest the modem is
named. The campaign's unreachable controllers, if any, are listed before the total, in campaign order.
Without `--plan`, the plan is drawn as a timeline on the trim's sheet. Neither option goes with
`--routes`.

`restart` is in seconds, and is 0 if it's left out. Speeds, bytes and restarts are whole numbers from
1 (0 for `restart`) to 1,000,000,000,000. Unknown fields, and controllers that are repeated or aren't
listed, are refused. Each trim gets its own plan:

- Each update follows its route on that trim's map. One for a controller that's unreachable or not
  fitted is left out, and holds up nothing.
- A gateway's update is ready once every update whose route crosses it is done, even if it has a
  backup. The modem's is ready once all the others are done. An update with `after` also waits for
  those that it names. The rest are ready at 0.
- In each second, the ready updates take turns, slowest route first, with ties in campaign order. Each
  sends as many of its remaining bytes as every bus on its route still has room for, and uses that
  room on all of them. So an update may slow down or pause.
- An update **starts** at the beginning of the first second in which it sends a byte. It's **sent** at
  the end of the last, and **done** `restart` seconds later. Restarting uses no bus. The modem's own
  update starts and is sent the moment it's ready.

### Putting an update after others

Any update may have `after`, a list of controllers whose updates come earlier or later in the file:

    {"controller": "Charger", "bytes": 3000000, "after": ["Battery manager"]}

It isn't ready until each of those is done, restart included, and uses no bus until then. An empty
list is the same as none.

An update that a trim leaves out, as unreachable or not fitted, holds up nothing there. So if A is
after B, and B is after C, then in a trim that leaves B out, **A waits for neither**. To have A wait
for C there too, name both.

The plan says so, with a line for each planned update whose own `after` names some that are left out:

    Brakes goes ahead without "Radar, front", Camera

These lines follow any unreachable list, and come before the total. They, and the names in each, go in
campaign order. A controller that's listed under another name in some trims, such as Battery and
Battery (Plus), is waited for in all of them only if `after` has both names.

A name in `after` is refused if it isn't listed, has no update in this campaign, is repeated or is
the update's own. So are lists that go round in a circle. These are mistakes whichever trims have
those controllers, and under `--trim` too.

A gateway, or the modem, still waits for the updates that it passes on. So none of those can be
after it, directly or by way of other waits. If that happens in a trim that's being planned, the
command exits with 1, though `--trim` can still plan the others:

    busmap: in the trim "Standard", updates wait in a circle: "Lights" is after "Gateway", which passes on the update for "Lights"

## How names are written

In the tables, the timeline, tooltips, `--routes` and `--plan`, a name is put in double quotes if it
contains `,`, `>`, `[` or `]`, or begins with `"`. Inside the quotes each `"` is doubled, and a bus's
brackets go outside them, as in `Modem > ["CAN, rear"] > "Display, 15"""`.

In those same places, a name that has any Hebrew or Arabic character is written between two
left-to-right marks (U+200E), so that what's beside it stays in order. They go outside its quotes and
inside a bus's brackets, and take up no width. Titles and the map's own labels have none. A name in a
listing or a campaign can't contain these marks, so **a name that you copy has to be rid of them**.
Only Hebrew and Arabic names get the marks. A viewer may reorder what's beside a name in another
right-to-left script, such as Syriac, Thaana or N'Ko, so a list that has one can be misread.

## What's proved, and what's tested

`stet prove --thorough` checks the proofs, and `stet test --thorough --scripts` runs the tests.

These are proved for each trim of any listing that has been read:
- Each route, to a controller or to a bus, starts at the modem, follows real connections, and passes
  only through forwarding controllers that the trim has. No other route there crosses fewer
  gateways, and a controller or a bus lacks a route only if there is none.
- No equally short route to that controller or bus is faster.
- Routes that meet have come the same way, so a bus's route agrees with those of the controllers
  that it feeds.
- A controller of the trim is classed as unreachable exactly when no route leads to it.
- A gateway's list of who would be cut off names, once each, just the controllers that can be reached
  through it and in no other way.
- A gateway is classed as the only way exactly when that list isn't empty, and as having a backup
  exactly when a route crosses it but the list is empty. The classes "modem" and "not fitted" are
  exact too.
- A gateway is classed as spare exactly when it has a route, no route crosses it, and at least two of
  its buses each join another controller of the trim.
- A sheet's list of dots has each connection of the trim's controllers, and nothing else. Each dot
  is marked as sending or receiving exactly when a route does that there.
- The rectangle that a controller's box gets on its sheet depends on the listing alone, and not on
  the trim or on `--trim`.

These are proved for each trim's plan of any campaign that has been read:
- It has one row for each update that has a route, and no others. Each update follows its route.
- No gateway, nor the modem, starts its update until every update that passes through it is done.
- No update starts until every planned update that its `after` names is done.
- If a planned update is after one that the trim leaves out, the plan records that it goes ahead
  without that one. It never records that an update is left out when it's planned.
- The plan's times are those of a second-by-second run in which no bus carries more than its speed,
  and each update sends exactly its bytes.
- In that run the updates take turns slowest route first, with ties in campaign order. One holds
  bytes back only while it isn't ready, or when a bus on its route is full by the end of its turn.
- The plan is refused only if some of its updates wait for each other in a circle.

Those proofs don't cover how the answers are drawn or printed, or that each title is over the right
trim's map or plan. They leave out a plan's total, its list of unreachable controllers, the order of
its "goes ahead without" lines, and that it has no more of those than it should. And they don't rule
out a crash, or show that a run ends.

Before it draws any picture, the program checks that each bus has a row to itself, and that no two
controllers, with their taps, share a cell of the layout's grid. It's proved that any layout which
passes also keeps their boxes, and the lines that their taps follow, apart in pixels. That the search
always finds such a layout is only tested.

The rest is only tested:
- **Reading the files.** The tests check that a listing and a campaign are read correctly, and that
  their mistakes are refused, including `after` lists that go round in a circle. They check that a
  message is one line and spells its names plainly, and that a circle which it names is a real one.
- **Sparing the inputs.** It's proved that `--out` checks the old file before every save, but not that
  the check recognizes a listing or a campaign. The tests try it on both, with random typos, in UTF-8,
  UTF-16, UTF-32 and Latin-1.
- **The picture.** The tests read the SVG back for random networks of up to five trims. They check
  where each box, bar, tap, dot, hop and arrow is. They compare the colors, captions, tooltips, key and
  tables with a plain model that shares no routing code with the program. They also check that the
  tables and the key keep to their space, that lines break where they should, that no sheet covers
  another, and that `--trim` gives the same sheet as the whole page does.
- **The text of `--routes`.** It's compared with the same model, which also says which of two equally
  short and fast routes is taken.
- **The text of `--plan`.** Its rows, their order and the lines below them are compared with a model
  that follows every second and every byte.
- **The timeline.** The tests read back its rows and the lines below them, and measure its bars against
  its axis. They check that no text touches another or runs past the edge, and that the rest of the
  sheet is unchanged.
- **Odd names.** The tests use names that are full of commas, brackets, quotes and spaces, and check
  that each list and route, on a sheet or in `--routes`, reads back into its names. They check that each
  Hebrew or Arabic name is between its left-to-right marks, which move no column or line break.
- **How tidy the layout is.** It comes from a search, which finds as few crossings as an exhaustive one
  on the small networks that are tested. It may miss the best order on large ones.
- **Speed.** A test checks that planning 150 updates takes under a second, however long they last and
  however long their `after` lists are. Drawing a car with 150 controllers takes about 3 seconds, and
  can take 20 or more if many of them each join dozens of buses.

No test shows a picture in a viewer or draws its text in a real font, and the widths of text are
estimates.

Each module's tests are beside it in `src/`. The tests of the whole command are in `src/main.tests` and
in `src/command/`, which has a file for each subject. The scripts in `test/` run the built program.
