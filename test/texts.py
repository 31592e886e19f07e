#!/usr/bin/env python3
"""Compares the counts, folds and clusters for awkward text keys with a plain table's. Then it
compiles the C that's recommended for each fold, and builds a real table of the texts with it.

ignore_case.sh runs this again with --ignore-case.
"""
import collections
import itertools
import random
import re
import sys

sys.dont_write_bytecode = True
import harness
import plain

FAMILY = [f"{fold}+{name}" for fold in plain.FOLDS for name in ("low-bits", "multiply-top", "murmur")]
PILE = r"share slot (\d+): .*\n(?: +This hash gives (\d+) different numbers)?"
BITS = 11
IGNORE_CASE = "--ignore-case" in sys.argv
OPTIONS = " ".join(["keys --text --limit 99999", *sys.argv[1:]])
CASES = list(itertools.product(FAMILY, plain.ORDERS))

PRELUDE = r"""
#include <ctype.h>
#include <stdint.h>
#include <stdio.h>
#include <stdlib.h>
#include <string.h>
#include <sys/mman.h>
#include <unistd.h>
static const struct text { const char *bytes; size_t length; } keys[] = {%s}, misses[] = {%s}, *table[%d];
typedef uint64_t finder(const unsigned char *text, size_t length);
static long probes, page_size;
static unsigned char *page;

#define COUNT(array) (sizeof array / sizeof *array)
#define holds_another_key(slot) (probes++, table[slot] && !is_same(table[slot], text, length))

static int is_same(const struct text *key, const unsigned char *text, size_t length) {
  if (key->length != length) return 0;
  for (size_t i = 0; i < length; i++) {
    unsigned char byte = key->bytes[i];
    if (IGNORE_CASE ? tolower(byte) != tolower(text[i]) : byte != text[i]) return 0;
  }
  return 1;
}

/* Neither of the page's neighbors can be read. */
static void make_page(void) {
  page_size = sysconf(_SC_PAGESIZE);
  page = mmap(0, 3 * page_size, PROT_NONE, MAP_PRIVATE | MAP_ANONYMOUS, -1, 0);
  if (page == MAP_FAILED || mprotect(page += page_size, page_size, PROT_READ | PROT_WRITE)) abort();
}

/* The key goes at each end of the page in turn, so reading a byte outside it crashes. */
static uint64_t slot_for(finder find, struct text key) {
  uint64_t slot = find(memcpy(page, key.bytes, key.length), key.length);
  probes = 0;
  if (slot != find(memcpy(page + page_size - key.length, key.bytes, key.length), key.length)) abort();
  return slot;
}

static void look_up(finder find, const struct text *wanted, size_t count) {
  long total = 0, worst = 0;
  for (size_t i = 0; i < count; i++) {
    slot_for(find, wanted[i]);
    total += probes;
    if (probes > worst) worst = probes;
  }
  printf("%%zu %%ld %%ld ", count, total, worst);
}

static void measure(finder find) {
  if (!page) make_page();
  memset(table, 0, sizeof table);
  for (size_t i = 0; i < COUNT(keys); i++) table[slot_for(find, keys[i])] = &keys[i];
  look_up(find, keys, COUNT(keys));
  look_up(find, misses, COUNT(misses));
  printf("\n");
}
"""


def awkward_lines():
    """Any bytes, of every length around a word's. Then groups for first-8, last-8, times-31 and fx."""
    rng = random.Random(3)
    any_byte = [byte for byte in range(256) if byte != 10]
    lines = [bytes(rng.choices(any_byte, k=1 + index % 26)) for index in range(500)] + [b"\xff" * 1000]
    lines += [b"/static/%d/index.html" % index for index in range(350)]
    lines += [b"user%06d" % index for index in range(300)]
    lines += [b"".join(parts) for parts in itertools.product([b"Aa", b"BB"], repeat=5)]
    lines += [b"a" + filler * count for filler in (b"\0", b"x") for count in range(12)] + lines[::9]
    lines += [line.swapcase() for line in lines[::5]] + [b"AX", b"Xa"]
    rng.shuffle(lines)
    return lines


def key_for(text):
    return text.lower() if IGNORE_CASE else text


def first_spellings(lines):
    stored = {}
    for line in lines:
        stored.setdefault(key_for(line), line)
    return stored


def made_absent(text, before, after, stored):
    while key_for(text) in stored:
        text = before + text + after
    return text


def made_up_misses(stored):
    paddings = (b"", b"x"), (b"x", b"")
    return [made_absent(line, *padding, stored) for line in stored.values() for padding in paddings]


def check_counts(reported, keys, misses):
    for (name, order), bits in itertools.product(CASES, [BITS, BITS + 1]):
        found, expected = reported[name, order, 1 << bits], plain.counts(name, order, bits, keys, misses)
        assert found == expected, f"{name}, {order}, {bits} bits: reported {found}, but expected {expected}"


def check_clusters(report, name, order, keys, misses):
    found, expected = harness.clusters_in(report), plain.worst_clusters(name, order, BITS, keys, misses)
    assert found == expected, f"{name}, {order}: reported {found}, but expected {expected}"


def check_fold(report, fold, keys):
    groups = collections.Counter(plain.fold(fold, key) for key in keys)
    largest = f"{max(groups.values())} keys" if len(groups) < len(keys) else "none"
    assert re.search(f"\n{fold} +{len(groups):,}  {largest}", report), f"{fold} is wrong in {report}"


def check_blame(report, fold, finisher, keys):
    different = {plain.fold(fold, key) for key in keys}
    numbers_at = collections.Counter(plain.home(finisher, number, BITS) for number in different)
    for slot, blamed in re.findall(PILE, report.replace(",", "")):
        numbers = numbers_at[int(slot)]
        assert blamed == (str(numbers) if numbers >= 16 else ""), f"slot {slot} has {numbers} numbers: {report}"


def in_c(texts):
    return ",".join('{"%s", %d}' % ("".join(f"\\{byte:03o}" for byte in text), len(text)) for text in texts)


def check_c(reports, reported, keys, misses):
    prelude = f"#define IGNORE_CASE {int(IGNORE_CASE)}\n" + PRELUDE % (in_c(keys), in_c(misses), 1 << BITS)
    recipes = [report.split("In C, for const unsigned char *text and size_t length:")[1] for report in reports]
    measured = harness.counts_from_c(prelude, "const unsigned char *text, size_t length", recipes)
    for (name, order), taken in zip(CASES, measured):
        found = reported[name, order, 1 << BITS]
        assert found == taken, f"{name}, {order}: reported {found}, but C took {taken}"


def main():
    lines = awkward_lines()
    with open("keys", "wb") as file:
        file.writelines(line + b"\r\n" for line in lines)

    # The plain table takes keys, and the C takes them as they were spelled.
    stored = first_spellings(lines)
    spelled_misses = made_up_misses(stored)
    keys, misses = list(stored), [key_for(miss) for miss in spelled_misses]

    reported = dict(harness.csv_rows(f"{OPTIONS} --slots {1 << BITS} --slots {2 << BITS}"))
    check_counts(reported, keys, misses)

    reports = [harness.run(f"{OPTIONS} --hash {name} --probing {order} --slots {1 << BITS}") for name, order in CASES]
    for (name, order), report in zip(CASES, reports):
        fold, finisher = name.split("+")
        check_clusters(report, name, order, keys, misses)
        check_fold(report, fold, keys)
        check_blame(report, fold, finisher, keys)

    harness.skip_without_compiler()
    check_c(reports, reported, stored.values(), spelled_misses)


main()
