#!/usr/bin/env python3
"""Times builds of the program on six large files of typical keys, and checks that they agree.

    bench/load.py FOLDER PROGRAM...

The files are written to FOLDER (500 MB) unless they're there. Each is run with made-up misses, and
with a million absent keys of its own kind. A time is the best of three runs.
"""
import os
import random
import subprocess
import sys
import time

MILLION = 1_000_000
rng = random.Random(5)


def heap():
    address, addresses = 0x55D0_C0A0_12A0, []
    for _ in range(5 * MILLION):
        small = rng.choice([2, 2, 3, 3, 4, 5, 6, 8, 9, 13, 17, 33, 65])
        address += 16 * (small if rng.random() < 0.99 else rng.randrange(64, 4096))
        addresses.append(hex(address))
    freed = set(rng.sample(range(5 * MILLION), MILLION))
    return [a for i, a in enumerate(addresses) if i not in freed], [addresses[i] for i in sorted(freed)]


def ids():
    now, made, keys = 411_165_025_343, [], []
    while len(made) < 5 * MILLION:
        now += rng.choice([1, 1, 1, 2, 3, 7])
        for machine in rng.sample(range(32), rng.randint(1, 3)):
            made += [now << 22 | machine << 12 | counter for counter in range(rng.randint(1, 4))]
    for key in made[: 4 * MILLION]:
        keys.append(key)
        if rng.random() < 0.02:
            keys.append(rng.choice(keys))
    return keys, made[4 * MILLION : 5 * MILLION]


def series(count, key_at):
    return lambda: (map(key_at, range(count)), map(key_at, range(count, count + MILLION)))


KINDS = {
    "heap": heap,
    "page": series(3 * MILLION, lambda i: hex(0x7F3A_0000_0000 + 4096 * i)),
    "serial": series(5 * MILLION, lambda i: MILLION + i),
    "ids": ids,
    "grid": series(4 * MILLION, lambda i: i // 2000 << 32 | i % 2000),
    "random": series(3_500_000, lambda _: rng.getrandbits(64)),
}


def write_files(kind, path):
    """This runs in a child, since a run's peak memory starts from its parent's."""
    if os.fork() == 0:
        for name, keys in zip((path, path + ".m"), KINDS[kind]()):
            with open(name, "w") as file:
                file.writelines(f"{key}\n" for key in keys)
        os._exit(0)
    os.wait()


def run(command):
    start = time.perf_counter()
    child = subprocess.Popen(command, stdout=subprocess.PIPE)
    report = child.stdout.read()
    _, status, usage = os.wait4(child.pid, 0)
    return time.perf_counter() - start, usage.ru_maxrss // 1024, (status, report)


folder, *programs = sys.argv[1:]
totals = [0] * len(programs)
for kind in KINDS:
    path = os.path.join(folder, kind)
    if not os.path.exists(path + ".m"):
        write_files(kind, path)
    for name, options in (kind, []), (kind + " --misses", ["--misses", path + ".m"]):
        rounds = [[run([program, path, *options]) for program in programs] for _ in range(3)]
        assert len({answer for runs in rounds for _, _, answer in runs}) == 1, f"{name}: they differ"
        best = [min(runs) for runs in zip(*rounds)]
        totals = [total + seconds for total, (seconds, _, _) in zip(totals, best)]
        print(f"{name:16}", *(f"{seconds:7.3f} s {peak:4} MB" for seconds, peak, _ in best))
print(f"{'all twelve':16}", *(f"{total:7.3f} s {'':7}" for total in totals))
