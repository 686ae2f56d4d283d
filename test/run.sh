#!/bin/sh
# Tests the output and exit codes of the built program, $PROGRAM. It runs in an empty folder.
set -eu

# Runs a command, saves what it prints in the files out and err, and checks its exit code.
expect_exit() {
  expected_code=$1
  shift
  code=0
  "$@" > out 2> err || code=$?
  if [ "$code" != "$expected_code" ]; then
    echo "$*: expected exit code $expected_code, but got $code: $(cat err)"
    exit 1
  fi
}

expect_text() {
  grep -qF -- "$2" "$1" || { echo "expected '$2' in $1, but got: $(cat "$1")"; exit 1; }
}

examples=$(dirname "$0")/../examples

expect_exit 0 "$PROGRAM" "$examples/ashlar.pattern" "$examples/porch.wall"
expect_text out '10 stones drawn as 16 pieces'
expect_text out 'Offset   960, 245 (leaves the fewest slivers)'
expect_text out '152: 61 whole and 91 cut, with 3 slivers'

expect_exit 0 "$PROGRAM" "$examples/ashlar.pattern" "$examples/porch.wall" --order 5 --trim 20
expect_text out '380 x 215  390 x 215  3240, 1480   SHORT TRIM'

# A slip in `mortar` mustn't hide a missing stone.
sed -e 's/^mortar 10$/mortar 100/' -e '/^piece  200   75 /d' "$examples/ashlar.pattern" > slip.pattern
expect_exit 2 "$PROGRAM" slip.pattern "$examples/porch.wall"
expect_text err "too thin: 10 is less than a fifth of 'mortar'"
[ ! -s out ]

# A wall of 300 m by 30 m, with 1,000 windows and some 160,000 stones.
awk 'BEGIN {
  print "units mm\nwall 300000 30000\nsliver 60\nlongest-joint 450"
  for (i = 0; i < 1000; i++) {
    print "window", i % 100 * 3000 + 100 + i * 37 % 800, int(i / 100) * 3000 + 100 + i * 53 % 800, 1000, 1200
  }
}' > large.wall
expect_exit 0 "$PROGRAM" "$examples/ashlar.pattern" large.wall
expect_text out 'Openings  1200000000'
expect_text out 'Wall      9000000000'

# Ordering it with a trim changes nothing above the order, even if the trim outgrows every stone.
mv out report
for trim in 12.5 1000000; do
  expect_exit 0 "$PROGRAM" "$examples/ashlar.pattern" large.wall --order 5 --trim $trim
  expect_text out "Order (mm, kerf 5, trim $trim, spare 0%)"
  head -n "$(wc -l < report)" out | cmp - report
done

# A band of 1,000,000 cut pieces, none of which leaves room for another. Trying each on every stone
# that's been started would take minutes, where this takes a few seconds.
printf 'units cm\npanel 1 0.4\nmortar 0.1\npiece 0 0 0.9 0.3\n' > band.pattern
printf 'units cm\nwall 1000000 0.2\nsliver 0.1\nlongest-joint 1\n' > band.wall
expect_exit 0 timeout 60 "$PROGRAM" band.pattern band.wall --offset 0 0 --order 0 --spare 1
expect_text out '0.9     0.3      0  1000000  10000  1010000'
expect_text out '1000000  0.9 x 0.3  0.9 x 0.2  999999, 0'

if [ -w /dev/full ]; then
  code=0
  "$PROGRAM" "$examples/ashlar.pattern" "$examples/porch.wall" > /dev/full 2> err || code=$?
  [ "$code" = 3 ] || { echo "a full disk gave exit code $code"; exit 1; }
fi

expect_exit 2 "$PROGRAM" missing "$examples/porch.wall"
expect_text err 'no such file or folder'

expect_exit 0 "$PROGRAM" --help
expect_text out usage
