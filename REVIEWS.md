# Reviews

## 2027-01-08, at dbf0b8c

One bug, in `--out`. I found no wrong route, map or plan.

### Bug: `--out` destroys a campaign or a listing that has a typo in its JSON

    sed 's/30},/30}/' examples/spring.json > tmp/fall.json    # drops one comma
    tmp/main examples/wren.json --campaign examples/spring.json -o tmp/fall.json

- **Right answer:** exit with 2, and leave the file as it was. NOTES.md says that `--out` refuses to
  replace any listing or campaign, "even if it has mistakes", and that "a campaign that isn't JSON is
  a mistake". That rule also says "a JSON file", but one with a comma too many is protected.
- **What it did:** printed nothing, exited with 0, and replaced the campaign with an SVG.

The same happens to a listing that lacks a comma, and to a campaign that has `600,000` or a `#`
comment, is cut short, or is saved as UTF-16 or with a Latin-1 `ü`. It takes a mistaken `--out`, but
the file that's lost can be the very one that's being drawn:

    iconv -t utf-16 examples/wren.json > tmp/car.json
    iconv -f utf-16 -t utf-8 tmp/car.json | tmp/main - -o tmp/car.json

### For the owner to decide

These follow README.md and NOTES.md, but could hurt a user. The first two use examples/kestrel.json,
with speeds added.

1. **An update can't be after a gateway on its own route** (the open question in NOTES.md). Putting
   Cell monitor A after Battery manager, much like the ticket's example, exits with 1. Lidar after
   Driving computer clashes only in Summit, but without `--trim` no trim gets a plan. Should `after`
   be able to put a gateway first?
2. **An update goes ahead when the one that it's after is unreachable.** With Brakes after Front
   radar, Touring starts Brakes at 0:00:00, though that car has the radar and it keeps its old
   software. The ticket asks for this. The plan says `Unreachable: Front radar`, but not that Brakes
   needed it. Should it?
3. **A Hebrew name reverses its row's times in `--plan`.** Rename Gateway to `שער` in wren.json and
   spring.json, and open the text in Chromium. The row reads Done, Sent, Start and then the name, so
   the wrong time is under Start. The bytes are right, but README.md warns only about routes. Should
   the row's direction be fixed, or the warning widened?

### What I tried

- 8,000 random cars and campaigns against my own second-by-second model, with ties, `after`, `--trim`
  and updates that are left out. All 6,827 plans matched. The other 1,173 were rightly refused, and
  each message named a real circle.
- 900 random pictures, read back for dots, hops, routes, "only way" counts, unreachable marks and
  positions across trims. All were right, and the 300 that were built without loops had no crossings.
- Three pictures with timelines in Chromium: Kestrel, odd and long names, and the largest numbers.
  No text overlapped or was cut off.
- Each mistake in `after`, circles of up to 1,000, bad numbers, repeated fields, and files that were
  cut short, doubled, swapped or piped in. `--out` to a link, a folder, and a campaign that appeared
  during the run.
- Speed. Ten trims of 150 updates, with the largest sizes and the longest `after` lists, plan in
  0.04 s. A picture of 1,000 controllers took 8 s, and one of 150 that each join up to 40 buses, 41 s.

## 2027-01-08, second review, at 7c1d0cc

One small new bug, in an error message. I found no wrong route, map or plan. The bug in `--out`
above is still there, and is the worse of the two.

### Bug: the message for a bad speed garbles a bus's name if the JSON has an escape in it

    sed 's/Body CAN/Tür-CAN/g; s/: 10000}/: 0}/' examples/wren.json | python3 -m json.tool | tmp/main - -r

- **Right answer:** `"speeds.Tür-CAN": must be 1 to 1000000000000`, as it prints without the Python
  step, which only writes `ü` as `\u00fc`. The ticket for speeds asks that the mistake be named, and
  `"speeds" lacks the bus "Tür-CAN"` gets the same spelling right.
- **What it did:** printed `"speeds.T\x5cu00fcr-CAN": must be 1 to 1000000000000`, which is neither
  the name nor the file's text, so a search finds nothing. It did exit with 1.

Python writes such escapes by default. `车身` comes out as `\x5cu8f66\x5cu8eab`, and `15" LVDS`, which
can't be written without one, as `15\x5c\x22 LVDS`.

### For the owner to decide

Both come from gaps that NOTES.md names.

1. **`after` misses a controller that's listed twice.** One that's wired in two ways needs two names,
   say Battery in Base and Battery (Plus) in Plus. With an update for each, and Charger after Battery,
   Base starts Charger at 0:01:00. Plus starts it at 0:00:00, a minute before its battery is done,
   with no warning. If the campaign omits Battery (Plus), that plan never mentions the battery.
   Naming both is the way around it. Should a plan say which updates and waits it dropped as not
   fitted, or README.md warn of this?
2. **Hebrew names make a sheet's lists read as other names, against rule 9.** Add `דלת` and then
   `12V charger` to Body CAN in wren.json, and open the picture in Chromium. In both tables `12`
   stands alone between two commas, and `V charger` is joined to the Hebrew name. With `ABS בקר` and
   then `מנוע ECU`, the Hebrew words change places, so each is beside the other's Latin word. The
   bytes are right, but README.md warns only that part of a route may be reversed. Should each name's
   direction be fixed, or rule 9 and the warning be changed?

### What I tried

- Layouts with a known best: 120 shuffled ladders, rings and other networks that need no crossing, of
  up to 150 controllers. 119 had none, and one had one. 300 random networks without loops, with
  separate parts and the modem anywhere, had none.
- 300 pictures with timelines, and long Latin, Cyrillic, Greek and Vietnamese names, measured in
  Chromium. None of 55,502 texts overlapped another, or left its box or the page. With the wider
  DejaVu Sans forced, 25 did, and those that I looked at were long titles passing the page's edge.
- Names with markup, U+FFFF, half a surrogate pair, combining marks, odd spaces and look-alikes. Every
  SVG parsed. Nulls, wrong types and unknown fields. An unknown field in a listing, such as
  `bandwidth`, gets only its line and column, though one in a campaign is named.
- Each way of spelling the options, odd file names, a byte-order mark, and `<(...)`. `--out` with a
  hard link, /dev/stdout, a write that fails halfway, an interrupt, and two runs at once. None of
  those lost an old file or left half a new one.
- Shapes that could be slow: a chain of 500 gateways, four switches on 150 buses, 5,000 controllers on
  one bus, and 200 trims. The slowest picture took 7 s. Planning 150 updates in 1,000 trims took 0.3 s.
