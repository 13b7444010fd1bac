# Notes

## Rules that must always hold
1. A dot appears wherever a controller joins a bus, and nowhere else.
2. A route starts at the modem, follows real connections, and passes only through controllers that
   forward and that the trim has.
3. No route crosses more gateways than it has to.
4. A controller is marked unreachable exactly when no route leads to it.
5. A gateway is called the only way to a controller exactly when losing it would cut that one off.
6. A controller is in the same place on every trim's sheet.
7. No box or tap lies on another controller's box or tap.
8. A gateway is marked spare exactly when it has a route, no route crosses it, and at least two of
   its buses each join another controller that the trim has. The modem counts as a controller.
9. A written list or route can be read back into just the names that it was made from, wherever its
   lines break.
10. No gateway, nor the modem, starts its update until every update that passes through it is done.
    `after` makes no exception: if it and the routes make updates wait in a circle, the run is refused.
11. No bus carries more than its speed in any second, and each planned update sends exactly its
    bytes.
12. No update starts until every planned update that its `after` names is done.
13. `--out` never replaces a listing or a campaign, whatever its typos or encoding, so long as the
    file has the byte for `{` and doesn't begin with `<svg`.
14. For each name in a planned update's `after`, the plan either waits for it or says that it doesn't.

## Other rules
These are the rules that neither SPEC.md nor README.md gives.

### Routes and plans
- Trims differ only in which controllers they have. So a controller that's wired in two ways has to be
  listed twice, under two names.
- A model has one modem. It sends on all of its buses, whether or not it forwards, and isn't counted as
  a gateway. In a trim that lacks it, every controller is unreachable.
- A route to a bus is chosen as one to a controller is, and that bus counts toward its speed. Without
  speeds, all routes are equally fast. Among those that are equally short and fast, a bus is fed by the
  gateway that's listed first, and a controller takes the update from the bus that it lists first.

### Names, files and messages
- Names match whatever their case, their invisible characters, the spaces at their ends, or the kind
  and number of spaces between their words. A name can't be blank or invisible, or contain control
  characters or marks that set the direction of text.
- A name counts as beginning with `"`, and so is quoted, even if spaces or invisible characters come
  first. Nobody can see those, so rule 9 would fail otherwise.
- Arabic digits, vowel signs and punctuation count as Arabic characters, and so call for the
  left-to-right marks. A name that's broken over lines has one mark on its first and one on its last.
- Speeds, bytes and restarts are written as plain digits, so `1000.0` and `1e3` are refused.
- A message is one line, and gives a name in full, with its JSON escapes undone and no left-to-right
  marks. A control character in it is shown by its code, as in `\x0a`. If there are several circles,
  it names only one.
- `--out` refuses a file that it isn't allowed to read, and leaves an old file as it was if the run
  fails.

### The picture
- The layout is chosen once, with every trim's controllers in it, even under `--trim`. The same
  listing always gives the same picture, but a change to the listing may move any controller.
- Few crossings come before short bars, since a crossing can be misread. They're counted with every
  trim's controllers in place, and if that network has no loops, there are none. So a trim that has no
  loops can still have crossings if other trims add loops.
- On each sheet, a bar spans only the controllers that the trim has. A bus with none keeps its row.
- A controller may join no bus. It's drawn in a row at the bottom.
- The tables and the timeline keep to a sheet's leftmost 1,400 pixels, however wide its map is.
- Their lines break between names, after the `,` or `>`, and may also break after "No route from" or
  on either side of "goes ahead without". A name that's too wide for its column breaks at its spaces,
  but never before a comma, and never inside a word, since that would read as a space. A word that's
  still too wide is set in smaller type.
- A timeline's bar shows sending from an update's start until it's sent, including any pause, and then
  restarting, if it has a restart. Each part is at least 3 pixels wide, even the modem's sending, which
  takes no time. So the briefest are wider than scale.
