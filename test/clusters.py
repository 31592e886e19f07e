#!/usr/bin/env python3
"""Compares the clusters in a report with a plain table's, on more keys and slots than the tests in
src/ can afford. Their probe counts are added up by code that no proof covers.
"""
import random
import sys

sys.dont_write_bytecode = True
import harness
import plain


def check(name, order, bits, keys, misses):
    harness.write_keys("keys", keys)
    harness.write_keys("misses", misses)
    options = f"keys --misses misses --limit 99999 --hash {name} --probing {order} --slots {1 << bits}"
    found = harness.clusters_in(harness.run(options))
    expected = plain.worst_clusters(name, order, bits, keys, misses)
    assert found == expected != [], f"{options}: reported {found}, but expected {expected}"


rng = random.Random(2)
scattered = [rng.getrandbits(64) for _ in range(42_000)]
for order in plain.ORDERS:
    # Thousands of runs, from many batches of keys.
    check("murmur", order, 16, scattered[:40_000], scattered[40_000:])

    # Two series that overlap around the end of the table, and a pile in the middle. The worst run's
    # probes don't fit in 16 bits.
    for bits in 12, 32:
        keys = [row << 40 | at % (1 << bits) for row in range(2) for at in range(-300, 200)]
        keys += [row << 40 | 1 << bits - 1 for row in range(70)]
        check("low-bits", order, bits, keys, [key + (1 << 60) for key in keys[::9]])
