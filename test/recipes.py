#!/usr/bin/env python3
"""Compiles the C that's recommended for each combination, and builds a real table with it.

That table has to take exactly the probes that the report gave. It shares no code with the program.
"""
import os
import random
import re
import shutil
import subprocess
import sys

HASHES = """low-bits shift-6 xor-shift-16 xor-shift-32 add-rotate-7 add-rotate-56 multiply-low
    multiply-top multiply-rotate multiply-fold xor-multiply murmur""".split()

HARNESS = r"""
#include <stdint.h>
#include <stdio.h>
#include <string.h>
static const uint64_t keys[] = {%s}, misses[] = {%s};
static uint64_t table[1 << 16];
static char used[1 << 16];
static long probes;
#define COUNT(array) (sizeof array / sizeof *array)
#define holds_another_key(slot) (probes++, used[slot] && table[slot] != key)

static void look_up(uint64_t find(uint64_t), const uint64_t *wanted, size_t count) {
  long total = 0, worst = 0;
  for (size_t i = 0; i < count; i++) {
    probes = 0;
    find(wanted[i]);
    total += probes;
    if (probes > worst) worst = probes;
  }
  printf("%%ld %%zu %%ld\n", total, count, worst);
}

static void measure(uint64_t find(uint64_t)) {
  memset(used, 0, sizeof used);
  for (size_t i = 0; i < COUNT(keys); i++) {
    uint64_t slot = find(keys[i]);
    used[slot] = 1;
    table[slot] = keys[i];
  }
  look_up(find, keys, COUNT(keys));
  look_up(find, misses, COUNT(misses));
}
"""

if not shutil.which("cc"):
    with open(os.environ["SKIP_FILE"], "w") as reason:
        reason.write("there's no C compiler")
    sys.exit(0)

# Addresses, two series that share their low bits, and random keys, with some repeats.
rng = random.Random(1)
lines = [0x7F00_0000_0000 + 64 * i for i in range(1200)]
lines += [tenant << 40 | serial for tenant in range(2) for serial in range(3500, 4400)]
lines += [rng.getrandbits(64) for _ in range(500)] + lines[::7]
rng.shuffle(lines)
keys = list(dict.fromkeys(lines))
misses = [key + (1 << 50) & (1 << 64) - 1 for key in keys[::3]]
for name, numbers in ("keys", lines), ("misses", misses):
    with open(name, "w") as file:
        file.writelines(f"{number}\n" for number in numbers)

source = HARNESS % tuple(",".join(f"{n}u" for n in numbers) for numbers in (keys, misses))
cases = [(h, p, s) for h in HASHES for p in ("linear", "quadratic", "double") for s in (4096, 65536)]
reported = []
for index, (name, probing, slots) in enumerate(cases):
    options = f"keys --misses misses --limit 9999 --hash {name} --probing {probing} --slots {slots}"
    report = subprocess.check_output([os.environ["PROGRAM"], *options.split()], text=True)
    verdict, code = report.split("RECOMMENDED")[1].split("In C, for a uint64_t key:")
    counts = re.findall(r"(\d+) probes in (\d+) lookups .* worst (\d+)", verdict.replace(",", ""))
    reported.append([" ".join(numbers) for numbers in counts])
    source += f"static uint64_t find_{index}(uint64_t key) {{{code}return slot;\n}}\n"

source += "int main(void) {\n" + "".join(f"measure(find_{i});\n" for i in range(len(cases))) + "}\n"
subprocess.run(["cc", "-Wall", "-Werror", "-xc", "-o", "real", "-"], input=source, text=True, check=True)
measured = subprocess.check_output(["./real"], text=True).splitlines()
for index, case in enumerate(cases):
    real = measured[2 * index : 2 * index + 2]
    assert real == reported[index], f"{case}: reported {reported[index]}, but C took {real}"
