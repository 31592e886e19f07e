#!/usr/bin/env python3
"""Compiles the C that's recommended for each combination, and builds a real table with it.

That table has to take exactly the probes that the report gave, and those that a run of many tables
gave, where one stands for others. It shares no code with the program.
"""
import random
import re
import sys

sys.dont_write_bytecode = True
import harness
import plain

HASHES = """low-bits shift-6 xor-shift-16 xor-shift-32 add-rotate-7 add-rotate-56 multiply-low
    multiply-top multiply-rotate multiply-fold xor-multiply murmur""".split()
OPTIONS = "keys --misses misses --limit 9999"

PRELUDE = r"""
#include <stdint.h>
#include <stdio.h>
#include <string.h>
static const uint64_t keys[] = {%s}, misses[] = {%s};
static long probes;

/* Only the full slots are kept, so that the table can be of any size. */
#define ROOM 65521
static struct entry { uint64_t slot, key; char used; } entries[ROOM];

static struct entry *at(uint64_t slot) {
  size_t i = slot * 40503 %% ROOM;
  while (entries[i].used && entries[i].slot != slot) i = (i + 1) %% ROOM;
  return &entries[i];
}

#define COUNT(array) (sizeof array / sizeof *array)
#define holds_another_key(slot) (probes++, at(slot)->used && at(slot)->key != key)

static void look_up(uint64_t find(uint64_t), const uint64_t *wanted, size_t count) {
  long total = 0, worst = 0;
  for (size_t i = 0; i < count; i++) {
    probes = 0;
    find(wanted[i]);
    total += probes;
    if (probes > worst) worst = probes;
  }
  printf("%%zu %%ld %%ld ", count, total, worst);
}

static void measure(uint64_t find(uint64_t)) {
  memset(entries, 0, sizeof entries);
  for (size_t i = 0; i < COUNT(keys); i++) {
    uint64_t slot = find(keys[i]);
    *at(slot) = (struct entry){slot, keys[i], 1};
  }
  look_up(find, keys, COUNT(keys));
  look_up(find, misses, COUNT(misses));
  printf("\n");
}
"""


def counts_in(verdict):
    lines = re.findall(r"(\d+) probes? in (\d+) lookups? .* worst (\d+)", verdict.replace(",", ""))
    return [int(count) for total, lookups, worst in lines for count in (lookups, total, worst)]


def check(lines, cases):
    """Returns the counts that the C took for each case, which is a hash, an order and a size."""
    keys = list(dict.fromkeys(lines))
    misses = [key + (1 << 50) & plain.ALL_BITS for key in keys[::3]]
    harness.write_keys("keys", lines)
    harness.write_keys("misses", misses)
    reported, recipes = [], []
    for name, order, slots in cases:
        report = harness.run(f"{OPTIONS} --hash {name} --probing {order} --slots {slots}")
        verdict, recipe = report.split("RECOMMENDED")[1].split("In C, for a uint64_t key:")
        reported.append(counts_in(verdict))
        recipes.append(recipe)

    prelude = PRELUDE % tuple(",".join(f"{n}u" for n in numbers) for numbers in (keys, misses))
    taken = dict(zip(cases, harness.counts_from_c(prelude, "uint64_t key", recipes)))
    for case, counts in zip(cases, reported):
        assert taken[case] == counts, f"{case}: reported {counts}, but C took {taken[case]}"
    return taken


def check_alone_and_together(lines, hashes, sizes):
    taken = check(lines, [(h, order, s) for h in hashes for order in plain.ORDERS for s in sizes])
    options = [f"--hash {name}" for name in hashes] + [f"--slots {slots}" for slots in sizes]
    rows = harness.csv_rows(" ".join([OPTIONS, *options]))
    assert len(rows) == len(taken), f"expected {len(taken)} rows, but got {len(rows)}"
    for case, counts in rows:
        assert taken[case] == counts, f"{case}: the CSV has {counts}, but C took {taken[case]}"


harness.skip_without_compiler()

# Addresses, two series that share their low bits, and random keys, with some repeats.
rng = random.Random(1)
mixed = [0x7F00_0000_0000 + 64 * i for i in range(1200)]
mixed += [tenant << 40 | serial for tenant in range(2) for serial in range(3500, 4400)]
mixed += [rng.getrandbits(64) for _ in range(500)] + mixed[::7]
rng.shuffle(mixed)
check_alone_and_together(mixed, HASHES, [4096, 65536])

# These are shared: nothing collides, and then every search stays in the smallest table.
check_alone_and_together(range(900, 1400), ["low-bits", "multiply-low"], [1024, 2048, 1 << 20])
pairs = [row << 40 | 4 * at for at in range(200) for row in range(2)]
check_alone_and_together(pairs, ["low-bits", "shift-1"], [1024, 2048, 1 << 20])

# The smallest tables, with one slot free.
for slots in 2, 8, 64:
    keys = [rng.getrandbits(64) for _ in range(slots - 1)]
    check(keys, [(name, order, slots) for name in HASHES for order in plain.ORDERS])

# The largest, with a run around the end.
around_the_end = [row << 40 | at % (1 << 32) for row in range(2) for at in range(-150, 150)]
cases = [("low-bits", order, 1 << 32) for order in plain.ORDERS]
check(around_the_end, cases + [("multiply-top", "double", 1 << 32), ("murmur", "linear", 1 << 31)])
