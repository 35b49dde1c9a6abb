#!/bin/sh
# Runs each command on a wall of a million lamps: 1,000 rows that snake, with a feed on each.
set -eu

awk 'BEGIN {
  print "lamp o 60mA GRB\nsupply A 60000A\ncontroller C\ndrawing:\nC"
  for (i = 0; i < 1000; i++) strip = strip "o"
  for (i = 0; i < 500; i++) printf ">%sA\n%1002s\nA%s<\n|\n", strip, "|", strip
}' > wall
awk 'BEGIN {
  for (i = 0; i < 999; i++) row = row "b"
  for (i = 0; i < 1000; i++) print "r" row
}' > picture

"$PROGRAM" numbers wall > out
grep -q '^C  *1000000  0-999999$' out

"$PROGRAM" load wall > out
grep -q '^A  *60000.000 A  60000.000 A  0.000 A to spare$' out

# Every other row is now fed by a second supply.
{ echo 'supply B 60000A'; sed 's/^A/B/' wall; } > joined
code=0
"$PROGRAM" load joined > out 2> err || code=$?
test "$code" = 3
test "$(grep JOINED out)" = 'JOINED: A at 7:1002, B at 9:1'

# The first feed has the most lamps in a row: 1,000, which lose 60 nV * (1 + 2 + ... + 1,000).
{ printf 'volts A 5V\nvolts o 4.5V 5.5V\nresistance o 0.001mohm\nlimit o 60A\n'; cat wall; } > wired
"$PROGRAM" drop wired > out
grep -q '^A  *10:1002  *4.969 V  C:0$' out
test "$(tail -n 1 out)" = \
  'UNSURE: the wiring fed at 10:1002 may share 60000.000 A unevenly, lowest limit 60.000 A'

# With one feed, the last lamp's way is over a million characters long.
awk '/ooo/ { sub("A", "+") } { print } /^C$/ { print "A" }' wired > one_feed
code=0
"$PROGRAM" drop one_feed > out 2> err || code=$?
test "$code" = 3
test "$(tail -n 5 out)" = 'A     10:1  0.000 V  C:999999

LOW: C:8-999999 at 11:10
HOT: 11:2 carries 60000.000 A, limit 60.000 A
DIM TO: 0%'

# A power wire down the left side closes a loop between the last two rows.
awk 'NR == 2008 { $0 = ":" substr($0, 2) } { print }' one_feed > looped
code=0
"$PROGRAM" drop looped > out 2> err || code=$?
test "$code" = 3
test "$(grep UNSURE out)" = \
  'UNSURE: the wiring fed at 10:1 may share 60000.000 A unevenly, lowest limit 60.000 A'

"$PROGRAM" map wall > out
test "$(tail -n 1 out)" = C,999999,0,999,2004,2

"$PROGRAM" paint wall picture > out
test "$(tail -n 1 out)" = C,999999,0,255,0

# A comment on every line, with as many lamps again, changes nothing.
"$PROGRAM" drop wired > out
sed 's|.*|&//&|' wired > commented
"$PROGRAM" drop commented | cmp - out

# This output is far more than a pipe holds, so head closes the pipe before it's all written.
{ "$PROGRAM" map wall 2> err || echo $? > code; } | head -n 1 > out
test "$(cat code)" = 141
test ! -s err
