#!/usr/bin/env python3
"""Serial ids make long runs of full slots. Whichever ids were deleted, and whatever order the misses
come in, quadratic probing has to take about as long as the other orders. This compares CPU times, so
that neither a slow machine nor a busy one matters.
"""
import random
import resource
import sys

sys.dont_write_bytecode = True
import harness

COUNT = 900_000  # These nearly fill 7/8 of the smallest table.
MOST_TIMES_SLOWER = 3


def cpu_seconds(*orders):
    before = resource.getrusage(resource.RUSAGE_CHILDREN).ru_utime
    harness.run("keys --misses misses --limit 9999999" + "".join(f" --probing={order}" for order in orders))
    return resource.getrusage(resource.RUSAGE_CHILDREN).ru_utime - before


rng = random.Random(3)
ids, following = range(1, COUNT + 1), range(COUNT + 1, 2 * COUNT + 1)
KEYS = {
    "none deleted": ids,
    "every 45th deleted": [key for key in ids if key % 45],
    "every 5,000th deleted": [key for key in ids if key % 5000],
    "1 in 1,000 deleted at random": [key for key in ids if rng.randrange(1000)],
}
MISSES = {
    "the next ids": following,
    "the next ids, shuffled": rng.sample(following, COUNT),
    "random misses": [rng.getrandbits(64) for _ in following],
}

slow = []
for keys_name, keys in KEYS.items():
    harness.write_keys("keys", keys)
    for misses_name, misses in MISSES.items():
        harness.write_keys("misses", misses)
        ratio = cpu_seconds("quadratic") / cpu_seconds("linear", "double")
        if ratio > MOST_TIMES_SLOWER:
            slow.append(f"{keys_name}, with {misses_name}: {ratio:.1f} times as long")
assert not slow, "quadratic probing is slow:\n" + "\n".join(slow)
