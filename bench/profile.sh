#!/bin/sh
# Takes the branch counts in src/main.counts again. Run it from the project's top, with the folder
# that bench/load.py wrote its files to:
#
#     stet build --profile -- bench/profile.sh FOLDER
#
# Work that's left out here can get slower, so each kind of key and each shortcut has a run.
set -eu

program=$PWD/tmp/main
cd "$1"
export STET_CORES=1  # Counting on several cores is very slow.

# It's fine if nothing passes.
run() { "$program" "$@" > /dev/null || [ $? = 1 ]; }

for kind in heap page serial ids grid random; do
  run "$kind"
  run "$kind" --misses "$kind.m"
done

# Lines that are read the slow way, an odd key, repeats, and keys that all have one home.
seq -500000 499999 | run
seq 300000 | sed 's/$/ # a comment/' | run
{ seq 0 8 7999992; echo -1; } | run
{ seq 500000; seq 500000; } | run
seq 500000 | sed 's/$/00000000/' | run --hex

# Misses that are swept, and a table with one free slot.
seq 900001 1800000 > next.m
seq 900000 | awk 'NR % 5000' | run --misses next.m
head -n 16383 random | run --slots 16384

# Texts that share a number, and texts with capitals.
seq 500000 | sed 's|.*|/srv/www/0&/index.html|' > texts.m
seq 500000 | sed 's|.*|/srv/www/&/index.html|' | run --text --misses texts.m
seq -f 'User%08.0f' 500000 | run --text
seq -f 'User%08.0f' 500000 | run --text --ignore-case
