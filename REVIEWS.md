# Reviews

## 2027-01-08, at dbf0b8c

One bug, in `--out`. I found no wrong route, map or plan.

### Bug: `--out` destroys a campaign or a listing that has a typo in its JSON

    sed 's/30},/30}/' examples/spring.json > tmp/fall.json    # drops one comma
    tmp/main examples/wren.json --campaign examples/spring.json -o tmp/fall.json

- **Right answer:** exit with 2, and leave the file as it was. NOTES.md says that `--out` refuses to
  replace any listing or campaign, "even if it has mistakes", and that "a campaign that isn't JSON is
  a mistake". That rule also says "a JSON file", but one with a comma too many is protected.
- **What it did:** printed nothing, exited with 0, and replaced the campaign with an SVG.

The same happens to a listing that lacks a comma, and to a campaign that has `600,000` or a `#`
comment, is cut short, or is saved as UTF-16 or with a Latin-1 `ü`. It takes a mistaken `--out`, but
the file that's lost can be the very one that's being drawn:

    iconv -t utf-16 examples/wren.json > tmp/car.json
    iconv -f utf-16 -t utf-8 tmp/car.json | tmp/main - -o tmp/car.json

### For the owner to decide

These follow README.md and NOTES.md, but could hurt a user. The first two use examples/kestrel.json,
with speeds added.

1. **An update can't be after a gateway on its own route** (the open question in NOTES.md). Putting
   Cell monitor A after Battery manager, much like the ticket's example, exits with 1. Lidar after
   Driving computer clashes only in Summit, but without `--trim` no trim gets a plan. Should `after`
   be able to put a gateway first?
2. **An update goes ahead when the one that it's after is unreachable.** With Brakes after Front
   radar, Touring starts Brakes at 0:00:00, though that car has the radar and it keeps its old
   software. The ticket asks for this. The plan says `Unreachable: Front radar`, but not that Brakes
   needed it. Should it?
3. **A Hebrew name reverses its row's times in `--plan`.** Rename Gateway to `שער` in wren.json and
   spring.json, and open the text in Chromium. The row reads Done, Sent, Start and then the name, so
   the wrong time is under Start. The bytes are right, but README.md warns only about routes. Should
   the row's direction be fixed, or the warning widened?

### What I tried

- 8,000 random cars and campaigns against my own second-by-second model, with ties, `after`, `--trim`
  and updates that are left out. All 6,827 plans matched. The other 1,173 were rightly refused, and
  each message named a real circle.
- 900 random pictures, read back for dots, hops, routes, "only way" counts, unreachable marks and
  positions across trims. All were right, and the 300 that were built without loops had no crossings.
- Three pictures with timelines in Chromium: Kestrel, odd and long names, and the largest numbers.
  No text overlapped or was cut off.
- Each mistake in `after`, circles of up to 1,000, bad numbers, repeated fields, and files that were
  cut short, doubled, swapped or piped in. `--out` to a link, a folder, and a campaign that appeared
  during the run.
- Speed. Ten trims of 150 updates, with the largest sizes and the longest `after` lists, plan in
  0.04 s. A picture of 1,000 controllers took 8 s, and one of 150 that each join up to 40 buses, 41 s.
