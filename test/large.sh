#!/bin/sh
# Runs a million keys of each awkward kind through every combination. Walking all of those probes
# one by one would take hours.
set -eu

expect_line() {
  grep -qF -- "$1" out || { echo "expected '$1', but got: $(cat out)"; exit 1; }
}

# These all have slot 0 as their home under low-bits, so they take 1 + 2 + ... + 1,000,000 probes.
seq 1000000 | sed 's/$/00000000/' > high
timeout 300 "$PROGRAM" high --hex --csv > out
expect_line 'low-bits,linear,2097152,1,1000000,500000500000,1000000,'
expect_line 'low-bits,quadratic,2097152,2,1000000,500000500000,1000000,'

seq 1000000 > serial
cat serial serial | timeout 300 "$PROGRAM" > out
expect_line '1,000,000 distinct (1,000,000 repeats ignored), from 1 to 1000000 in steps of 1'
expect_line 'RECOMMENDED'

# Just one key in 100 is odd.
{ seq 1 2 19999; seq 4096 4096 4055040000; } | timeout 300 "$PROGRAM" > out
expect_line 'Keys:   1,000,000 distinct (0 repeats ignored), from 1 to 4055040000'
expect_line 'Odd:    10,000 of them, left out of the pattern (shared low bits: 12)'
expect_line 'shift-12'

# Each key of the second series has to pass 500,000 full slots.
{ seq 500000; seq 1099511627777 1099512127776; } > two
timeout 300 "$PROGRAM" two --csv > out
expect_line 'low-bits,linear,2097152,1,1000000,250001000000,500001,'

# A long file is read in pieces, which mustn't change its keys or its line numbers.
timeout 300 "$PROGRAM" --csv < two | cmp - out
{ cat serial; echo oops; cat serial; echo later; } > bad
"$PROGRAM" bad 2> out && exit 1
expect_line 'bad, line 1000001: expected an integer'
cat bad | "$PROGRAM" 2> out && exit 1
expect_line 'standard input, line 1000001: expected an integer'

# Both first-8 and last-8 give all these paths one number, and so one path with any probing order.
seq 1000000 | sed 's|.*|/srv/www/&/index.html|' > paths
timeout 100 "$PROGRAM" paths --text --csv > out
for order in linear,2097152,14 quadratic,2097152,15 double,2097152,19; do
  expect_line "first-8+murmur,$order,1000000,500000500000,1000000,20000,"
  expect_line "last-8+murmur,$order,1000000,500000500000,1000000,20000,"
done

# A million misses have that number too.
sed 's|www/|www/0|' paths > absent
timeout 100 "$PROGRAM" --text --misses absent < paths > out
expect_line '1,000,000 distinct (0 repeats ignored), text with lengths from 21 to 27'
expect_line 'cost 499,999,500,000 extra probes in hits, and 1,000,000,000,000 in misses'
expect_line 'The fold gave 1,000,000 of them one number: "/srv/www/1/index.html"'

# Each path comes in capitals first, and then as a repeat.
tr a-z A-Z < paths | cat - paths | timeout 100 "$PROGRAM" --text --ignore-case > out
expect_line '1,000,000 distinct (1,000,000 repeats ignored), text with lengths from 21 to 27, ignoring case'
expect_line 'The fold gave 1,000,000 of them one number: "/SRV/WWW/1/INDEX.HTML"'

# In the smallest table, the next ids wrap around into a long run with a few holes, each from a home
# of its own. Quadratic probing takes thousands of steps to get out.
mkfifo next
timeout 100 sh -c 'seq 14000001 28000000 > next' &
seq 14000000 | awk 'NR % 5000' | timeout 100 "$PROGRAM" --misses next --csv > out
expect_line 'low-bits,quadratic,16777216,2,13997200,13997200,1,14000000,33565572630,'
