#!/usr/bin/env python3
"""Runs many tables at once on real threads, so that some stand for others in whatever order their
jobs finish. Every row has to have the counts of a plain table that was built on its own.
"""
import sys

sys.dont_write_bytecode = True
import harness
import plain


def check(keys, misses, hashes, sizes, all_cores=(1, 2, 3, 4, 8)):
    harness.write_keys("keys", keys)
    harness.write_keys("misses", misses)
    expected = [
        ((name, order, 1 << bits), plain.counts(name, order, bits, keys, misses))
        for bits in sizes
        for name in hashes
        for order in plain.ORDERS
    ]
    options = [f"--hash={name}" for name in hashes] + [f"--slots={1 << bits}" for bits in sizes]
    for cores in all_cores:
        rows = harness.csv_rows("keys --misses misses --limit 99999 " + " ".join(options), cores)
        assert len(rows) == len(expected), f"expected {len(expected)} rows, but got: {rows}"
        for found, wanted in zip(rows, expected):
            assert found == wanted, f"on {cores} cores, {found} was reported for {wanted}"


strays = [(1 << 50) + 13_007 * index for index in range(20)]

# Nothing collides, so one table can stand for every order and for each size that it shrinks to cleanly.
check(range(50_000, 90_000), strays, ["low-bits", "multiply-low"], [16, 17, 18])
check(range(0, 60_000, 3), strays, ["low-bits", "multiply-top"], [15, 16, 17])

# Keys collide, and all stay in the smallest table, or else one search runs off its end.
pairs = [row << 40 | 4 * index for index in range(8192) for row in range(2)]
check(pairs, strays, ["low-bits", "shift-1"], [15, 16, 17])
check(pairs + [row << 41 | 32_767 for row in range(2)], strays, ["low-bits"], [15, 16, 17])

# The largest sizes, with a run around the end, and with keys that only collide once it shrinks.
top = 1 << 32
around_the_end = [row << 40 | at % top for row in range(2) for at in range(-150, 150)]
check(around_the_end, [(1 << 60) - 150, 1 << 60], ["low-bits"], [31, 32], [2])
check([5, top - 1, top // 2 - 1], [2 * top - 1], ["low-bits", "murmur"], [30, 31, 32], [2])
