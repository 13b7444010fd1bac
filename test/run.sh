#!/bin/sh
# Tests the output and exit codes of the built program, $PROGRAM. It runs in an empty folder.
set -eu

examples=$(dirname "$0")/../examples

# The picture is well-formed XML, and is the same on every run, whether it's saved or printed.
"$PROGRAM" "$examples/kestrel.json" --out saved.svg
"$PROGRAM" - < "$examples/kestrel.json" > printed.svg
cmp saved.svg printed.svg
python3 -c 'import xml.dom.minidom; xml.dom.minidom.parse("saved.svg")'
test "$(grep -c 'class="sheet"' saved.svg)" = 3

"$PROGRAM" "$examples/small.json" --routes --trim Base | grep -q '^Mirror  *unreachable$'
"$PROGRAM" "$examples/wren.json" --campaign "$examples/spring.json" --plan | grep -q '^Total 0:01:33$'
"$PROGRAM" --help | grep -q usage

# A mistake in the listing leaves the old picture as it was.
code=0
echo '{}' | "$PROGRAM" - --out saved.svg 2> err || code=$?
test "$code" = 1
cmp saved.svg printed.svg

# The listing isn't overwritten however it reaches standard input, but another old file is.
cp "$examples/small.json" small.json
expect_refusal() {
  code=0
  "$PROGRAM" - --out small.json 2> err || code=$?
  test "$code" = 2
  grep -q 'may be a listing or a campaign' err
  cmp small.json "$examples/small.json"
}
expect_refusal < small.json
expect_refusal <> small.json
cat small.json | expect_refusal
"$PROGRAM" - --out saved.svg < small.json
cat small.json | "$PROGRAM" - --out printed.svg
cmp saved.svg printed.svg
grep -q 'Wren: Base' saved.svg
