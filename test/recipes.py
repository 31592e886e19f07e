#!/usr/bin/env python3
"""Compiles the C that's recommended for each combination, and builds a real table with it.

That table has to take exactly the probes that the report gave, and those that a run of many tables
gave, where one stands for others. It shares no code with the program.
"""
import csv
import os
import random
import re
import shutil
import subprocess
import sys

sys.dont_write_bytecode = True
import plain

HASHES = """low-bits shift-6 xor-shift-16 xor-shift-32 add-rotate-7 add-rotate-56 multiply-low
    multiply-top multiply-rotate multiply-fold xor-multiply murmur""".split()

HARNESS = r"""
#include <stdint.h>
#include <stdio.h>
#include <string.h>
static const uint64_t keys[] = {%s}, misses[] = {%s};
static long probes;

/* Only the full slots are kept, so that the table can be of any size. */
#define ROOM 65521
static struct entry { uint64_t slot, key; char used; } entries[ROOM];

static struct entry *at(uint64_t slot) {
  size_t i = slot * 40503 %% ROOM;
  while (entries[i].used && entries[i].slot != slot) i = (i + 1) %% ROOM;
  return &entries[i];
}

#define COUNT(array) (sizeof array / sizeof *array)
#define holds_another_key(slot) (probes++, at(slot)->used && at(slot)->key != key)

static void look_up(uint64_t find(uint64_t), const uint64_t *wanted, size_t count) {
  long total = 0, worst = 0;
  for (size_t i = 0; i < count; i++) {
    probes = 0;
    find(wanted[i]);
    total += probes;
    if (probes > worst) worst = probes;
  }
  printf("%%ld %%zu %%ld\n", total, count, worst);
}

static void measure(uint64_t find(uint64_t)) {
  memset(entries, 0, sizeof entries);
  for (size_t i = 0; i < COUNT(keys); i++) {
    uint64_t slot = find(keys[i]);
    *at(slot) = (struct entry){slot, keys[i], 1};
  }
  look_up(find, keys, COUNT(keys));
  look_up(find, misses, COUNT(misses));
}
"""

if not shutil.which("cc"):
    with open(os.environ["SKIP_FILE"], "w") as reason:
        reason.write("there's no C compiler")
    sys.exit(0)


def run(options):
    arguments = f"keys --misses misses --limit 9999 {options}".split()
    return subprocess.check_output([os.environ["PROGRAM"], *arguments], text=True)


def check(lines, cases):
    """Returns the counts that the C took for each case, which is a hash, an order and a size."""
    keys = list(dict.fromkeys(lines))
    misses = [key + (1 << 50) & plain.ALL_BITS for key in keys[::3]]
    plain.write_keys("keys", lines)
    plain.write_keys("misses", misses)
    source = HARNESS % tuple(",".join(f"{n}u" for n in numbers) for numbers in (keys, misses))
    reported = []
    for index, (name, order, slots) in enumerate(cases):
        report = run(f"--hash {name} --probing {order} --slots {slots}")
        verdict, code = report.split("RECOMMENDED")[1].split("In C, for a uint64_t key:")
        counts = re.findall(r"(\d+) probes? in (\d+) lookups? .* worst (\d+)", verdict.replace(",", ""))
        reported.append([" ".join(numbers) for numbers in counts])
        source += f"static uint64_t find_{index}(uint64_t key) {{{code}return slot;\n}}\n"

    source += "int main(void) {\n" + "".join(f"measure(find_{i});\n" for i in range(len(cases))) + "}\n"
    subprocess.run(["cc", "-Wall", "-Werror", "-xc", "-o", "real", "-"], input=source, text=True, check=True)
    measured = subprocess.check_output(["./real"], text=True).splitlines()
    taken = {case: measured[2 * index : 2 * index + 2] for index, case in enumerate(cases)}
    for case, counts in zip(cases, reported):
        assert taken[case] == counts, f"{case}: reported {counts}, but C took {taken[case]}"
    return taken


def check_alone_and_together(lines, hashes, sizes):
    taken = check(lines, [(h, order, s) for h in hashes for order in plain.ORDERS for s in sizes])
    options = [f"--hash {name}" for name in hashes] + [f"--slots {slots}" for slots in sizes]
    rows = list(csv.DictReader(run(" ".join(["--csv", *options])).splitlines()))
    assert len(rows) == len(taken), f"expected {len(taken)} rows, but got {len(rows)}"
    for row in rows:
        real = taken[row["hash"], row["probing"], int(row["slots"])]
        counts = ["{hit_probes} {hits} {worst_hit}", "{miss_probes} {misses} {worst_miss}"]
        assert real == [text.format(**row) for text in counts], f"{row}: C took {real}"


# Addresses, two series that share their low bits, and random keys, with some repeats.
rng = random.Random(1)
mixed = [0x7F00_0000_0000 + 64 * i for i in range(1200)]
mixed += [tenant << 40 | serial for tenant in range(2) for serial in range(3500, 4400)]
mixed += [rng.getrandbits(64) for _ in range(500)] + mixed[::7]
rng.shuffle(mixed)
check_alone_and_together(mixed, HASHES, [4096, 65536])

# These are shared: nothing collides, and then every search stays in the smallest table.
check_alone_and_together(range(900, 1400), ["low-bits", "multiply-low"], [1024, 2048, 1 << 20])
pairs = [row << 40 | 4 * at for at in range(200) for row in range(2)]
check_alone_and_together(pairs, ["low-bits", "shift-1"], [1024, 2048, 1 << 20])

# The smallest tables, with one slot free.
for slots in 2, 8, 64:
    keys = [rng.getrandbits(64) for _ in range(slots - 1)]
    check(keys, [(name, order, slots) for name in HASHES for order in plain.ORDERS])

# The largest, with a run around the end.
around_the_end = [row << 40 | at % (1 << 32) for row in range(2) for at in range(-150, 150)]
cases = [("low-bits", order, 1 << 32) for order in plain.ORDERS]
check(around_the_end, cases + [("multiply-top", "double", 1 << 32), ("murmur", "linear", 1 << 31)])
