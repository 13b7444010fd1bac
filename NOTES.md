# Notes

## Open questions about the spec
None.

## Rules that must always hold
1. A dot appears wherever a controller joins a bus, and nowhere else.
2. A route starts at the modem, follows real connections, and passes only through controllers that
   forward and that the trim has.
3. No route crosses more gateways than it has to.
4. A controller is marked unreachable exactly when no route leads to it.
5. A gateway is called the only way to a controller exactly when losing it would cut that one off.
6. A controller is in the same place on every trim's sheet.
7. No box or tap lies on another controller's box or tap.
8. A gateway is marked spare exactly when it has a route, no route crosses it, and at least two of
   its buses each join another controller that the trim has. The modem counts as a controller.
9. A written list or route can be read back into just the names that it was made from, wherever its
   lines break.
10. No gateway, nor the modem, starts its update until every update that passes through it is done.
    `after` makes no exception: if it and the routes make updates wait in a circle, the run is refused.
11. No bus carries more than its speed in any second, and each planned update sends exactly its
    bytes.
12. No update starts until every planned update that its `after` names is done.
13. `--out` never replaces a listing or a campaign, whatever its typos or encoding, so long as the
    file has the byte for `{` and doesn't begin with `<svg`.
14. For each name in a planned update's `after`, the plan either waits for it or says that it doesn't.

## Other rules
- Both kinds of gateway that a route crosses are marked: one that has a stand-in, and more strongly,
  one that has none.
- Trims differ only in which controllers they have. A controller joins the same buses in every trim
  that has it, and a model has one modem. A controller that's wired in two ways has to be listed
  twice, under two names.
- A gateway forwards between all of its buses, both ways.
- The modem sends on all of its buses, whether or not it forwards, and isn't counted as a gateway.
- In a trim that lacks the modem, every controller is unreachable.
- Among equally short routes to a controller, or to a bus (counting that bus), the fastest wins. A
  route is as fast as its slowest bus. If they still tie, or the listing has no speeds, a bus is fed
  by the gateway that's listed first, and a controller takes the update from the bus that it lists
  first.
- Names match whatever their case, their invisible characters, the spaces at their ends, or the kind
  and number of spaces between their words. A name can't be blank or invisible, or contain control
  characters or marks that set the direction of text.
- Arabic digits, vowel signs and punctuation count as Arabic characters, and so call for the
  left-to-right marks. A name that's broken over lines has one mark on its first and one on its last.
  Names in error messages have none.
- A name counts as beginning with `"`, and so is quoted, even if spaces or invisible characters come
  first. Nobody can see those, so rule 9 would fail otherwise.
- A tooltip that has no route, as in `"Door, left": UNREACHABLE`, quotes its name like any other.
- A table's line breaks only between names, after the `,` or `>`. A name that's too wide for its
  column breaks at its spaces, but never before a comma, and never inside a word, since that would
  read as a space. A word that's still too wide is set in smaller type.
- The tables and the timeline keep to a sheet's leftmost 1,400 pixels, however wide its map is.
- The layout is chosen once, with every trim's controllers in it, even under `--trim`. The same
  listing always gives the same picture, but a change to the listing may move any controller.
- Few crossings come before short bars, since a crossing can be misread. They're counted on one map
  with every trim's controllers in it, so a trim that has no loops can still have crossings if other
  trims add loops.
- A network that has no loops, even with every trim's controllers in it, is drawn with no crossings.
- On each sheet, a bar spans only the controllers that the trim has. A bus with none keeps its row.
- A controller may join no bus. It's drawn in a row at the bottom.
- `--out` refuses a file that it isn't allowed to read, and leaves an old file as it was if the run
  fails.
- Speeds, bytes and restarts are written as plain digits, so `1000.0` and `1e3` are refused.
- A message is one line, and gives a name in full, with its JSON escapes undone. A control character
  in it is shown by its code, as in `\x0a`.
- A campaign that isn't JSON is a mistake, and exits with 1, as such a listing does.
- A circle of `after` lists alone is a mistake whichever trims are asked for. One that also takes a
  route is a mistake only in a trim that has that route and plans all of the circle's updates. It
  exits with 1, naming the trim and the circle, and `--trim` can still plan another trim.
- If there are several circles, only one is named.
- The modem's own update uses no bus, so its size makes no difference to the plan.
- A timeline's bar shows sending from an update's start until it's sent, including any pause.
- Each part of a bar is at least 3 pixels wide, even the modem's sending, which takes no time. So the
  briefest are wider than scale. An update with no restart has no restarting part.
- The timeline quotes and breaks its names, its unreachable list and its dropped waits as the tables
  do. If the names are very long, a line may also break before or after "goes ahead without".
