# busmap

Draws a car's data buses as horizontal bars with its controllers tapping into them, and traces the
route that an update takes from the modem to each. It writes one SVG file, with a sheet for each
trim level.

    stet build -o tmp/busmap
    tmp/busmap examples/kestrel.json -o tmp/kestrel.svg               # every trim's sheet
    tmp/busmap examples/kestrel.json --trim Touring > tmp/touring.svg # just one
    tmp/busmap examples/small.json --routes                           # the routes, as text

It exits with 1 for a mistake in the listing, and with 2 for a wrong option or a file that it can't
read or write. An unreachable controller is a finding and not an error.

## The listing

A JSON file, or `-` for standard input:

```json
{
  "model": "Wren",
  "modem": "Modem",
  "trims": ["Base", "Plus"],
  "buses": ["Backbone", "Body CAN"],
  "controllers": [
    {"name": "Modem", "buses": ["Backbone"]},
    {"name": "Gateway", "buses": ["Backbone", "Body CAN"], "forwards": true, "trims": ["Plus"]},
    {"name": "Lights", "buses": ["Body CAN"]}
  ]
}
```

A controller forwards only if it says so, and is in every trim unless it names some. A model without
`trims` has one, called Standard. Unknown fields, and names that are repeated or aren't listed, are
refused.

## Reading a sheet

- A **dot** is a connection. A tap hops over any bar that it doesn't join.
- **Colors and arrows** are the routes, and the color says how many gateways they've crossed so far.
  Gray wiring is on no route.
- An **orange** box is a gateway that's the only way to some controllers. A **pale yellow** one is
  on routes too, but there's a way around it.
- A **spare gateway**, with a yellow outline, has a route but no route crosses it, and at least two
  of its buses each join another controller of this trim, which may be the modem. "Spare" means no
  more than that, and doesn't promise that it could stand in for any gateway. Any other gateway that
  has a route, but that no route crosses, looks like a controller that doesn't forward.
- A **red, dashed** box is unreachable. A **dotted** one holds the place of a controller that this
  trim lacks.
- The tables below the map give each route, and who would be cut off if each gateway failed.

In those tables, in tooltips and in `--routes`, a name is put in double quotes if it contains `,`,
`>`, `[` or `]`, or begins with `"`. Inside the quotes each `"` is doubled, and a bus's brackets go
outside them, as in `Modem > ["CAN, rear"] > "Display, 15"""`.

Names may be in Hebrew or Arabic. The map is right, but a viewer may reverse that part of a written
route, as in `[Backbone] > [bus] < gateway`.

## What's proved, and what's tested

Proved, for each trim of any network that has been read:
- Each route, to a controller or to a bus, starts at the modem, follows real connections, and passes
  only through forwarding controllers that the trim has. No other route there crosses fewer
  gateways, and a controller or a bus lacks a route only if there is none.
- Routes that meet have come the same way, so a bus's route agrees with those of the controllers
  that it feeds.
- A controller of the trim is classed as unreachable exactly when no route leads to it.
- A gateway's list of who would be cut off has just those that have a route, but none that avoids
  it, and has each once. It's classed as the only way exactly when there's at least one. The other
  classes (gateway with a backup, modem, not fitted) are exact too.
- A gateway is classed as spare exactly when it has a route, no route crosses it, and at least two of
  its buses each join another controller of the trim.
- A sheet's list of dots has each connection of the trim's controllers, and nothing else. Each dot
  is marked as sending or receiving exactly when a route does that there.
- The rectangle that a controller's box gets on its sheet depends on the listing alone, and not on
  the trim or on `--trim`.

Those proofs stop at the lists, classes and rectangles. They don't cover the SVG or the text that's
made from them, or that each title is over the right trim's map, and they don't rule out a crash.

Checked before every picture is drawn: each bus has a row to itself, and no two controllers, with
their taps, share a cell of the layout's grid. It's proved that any layout which passes also keeps
their boxes, and the lines that their taps follow, apart in pixels. That the search always finds
such a layout is only tested.

Only tested:
- Reading the listing, and that `--out` doesn't overwrite one. It's proved that every save comes
  after that check, but not that the check recognizes a listing.
- The SVG. The tests read it back for random networks of up to five trims, both from the command
  itself and with a rougher layout that has more crossings. They check:
  - that each controller has its box, and where the boxes, bars, taps, dots, hops and arrows are
  - the fills, outlines, route colors, captions, tooltips, key, tables and the count under the title,
    against a plain model that shares no routing code with the program
  - that the tables' lines break only between names, unless a name is too wide for its column
  - that the tables' text keeps to its columns, and to the sheet's leftmost 1,400 pixels
  - that each label in the key is clear of the next swatch
  - that no sheet covers another, and that `--trim` gives the same sheet as the whole page does
- The text of `--routes`, and which of two equally short routes is taken, against the same model.
- That each list and route, on a sheet or in `--routes`, reads back into its names. The tests draw
  names that are full of commas, brackets, quotes and spaces.
- How tidy the layout is. It comes from a search, which matches an exhaustive one's crossings on
  small networks, but may miss the best order on large ones. A car with 150 controllers takes about
  3 seconds. It can take 20 seconds or more if many controllers each join dozens of buses.

Text widths are estimates, and no test draws the text in a real font.
