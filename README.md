# busmap

Draws a car's data buses as horizontal bars with its controllers tapping into them, and traces the
route that an update takes from the modem to each. It writes one SVG file, with a sheet for each
trim level.

    stet build -o tmp/busmap
    tmp/busmap examples/kestrel.json -o tmp/kestrel.svg               # every trim's sheet
    tmp/busmap examples/kestrel.json --trim Touring > tmp/touring.svg # just one
    tmp/busmap examples/small.json --routes                           # the routes, as text

It exits with 1 for a mistake in the listing, and with 2 for a wrong option or a file that it can't
read or write. An unreachable controller is a finding and not an error.

## The listing

A JSON file, or `-` for standard input:

```json
{
  "model": "Wren",
  "modem": "Modem",
  "trims": ["Base", "Plus"],
  "buses": ["Backbone", "Body CAN"],
  "controllers": [
    {"name": "Modem", "buses": ["Backbone"]},
    {"name": "Gateway", "buses": ["Backbone", "Body CAN"], "forwards": true, "trims": ["Plus"]},
    {"name": "Lights", "buses": ["Body CAN"]}
  ]
}
```

A controller forwards only if it says so, and is in every trim unless it names some. A model without
`trims` has one, called Standard. Unknown fields, and names that are repeated or aren't listed, are
refused.

## Reading a sheet

- A **dot** is a connection. A tap hops over any bar that it doesn't join.
- **Colors and arrows** are the routes, and the color says how many gateways they've crossed so far.
  Gray wiring is on no route.
- An **orange** box is a gateway that's the only way to some controllers. A **pale yellow** one is
  on routes too, but there's a way around it.
- A **red, dashed** box is unreachable. A **dotted** one holds the place of a controller that this
  trim lacks.
- The tables below the map give each route, and who would be cut off if each gateway failed.

## What's proved, and what's tested

Proved, for each trim of any network that has been read:
- Each route starts at the modem, follows real connections, and passes only through forwarding
  controllers that the trim has. No other route to that controller crosses fewer gateways.
- A controller of the trim is classed as unreachable exactly when no route leads to it.
- A sheet's list of dots has each connection of the trim's controllers, and nothing else.

Checked on every run: no two controllers, with their taps, share a cell of the layout's grid.

Only tested:
- Reading the listing, and turning the routes, classes and dots into SVG or text. The tests read the
  SVG of random networks back, and check its dots, hops, arrows and unreachable marks, and that each
  controller is in the same place on every sheet.
- Who is cut off without a gateway, against taking that gateway out and routing again.
- How tidy the layout is. It comes from a search, which matches an exhaustive one's crossings on
  small networks, but may miss the best order on large ones. A car with 150 controllers takes about
  3 seconds.
