# Notes

## Open questions about the spec
None.

## Rules that must always hold
1. Every probe count that I'm shown is exactly what that table takes on my keys. None is an
   estimate, and none is cut short, even for a table that's sure to fail.
2. I'm never recommended a combination that broke my limit on these keys.
3. If nothing meets my limit, I'm told so. If something does, I'm recommended the cheapest.
4. A key that I repeat is counted once, and no key of mine is left out.
5. A lookup that's counted as a miss is for a key that isn't in the table.
6. The code that I'm told to use builds the very table that was measured.
7. An odd key is still my key: it's in every table, counts once as a hit, and is never counted as a
   miss.
8. Two texts are the same key only if their bytes are the same, or with `--ignore-case` differ only
   in A to Z against a to z. Texts that fold to one number each get a slot, and an absent one is
   still a miss.
9. No limit or file of misses that I give is silently dropped.

## Other rules that a user would notice
- A key is a 64-bit integer, or with `--text` a line's bytes.
- The limit is a mean number of probes for each lookup, which hits and misses must each meet.
- The cheapest has the least arithmetic, and then the smallest table. `--save memory` swaps those.
- Misses are made up unless they're given, and the report says which.
- The same input always gets the same report. Made-up misses use a fixed seed, and may repeat.
- A negative key is its 64-bit two's complement, so -1 and 0xffffffffffffffff are one key.
- Hex is shown in lower case, and no key has leading zeros. A key written as -0 has a minus sign.
- Steps are in decimal, and so are gaps under 2^32, whatever the keys' notation. Larger gaps are hex.
- How keys are shown changes no made-up miss, nor which keys are a cluster's examples.
- One bad line, a file with no keys, or a `--misses` file with only stored keys stops the run.
- Lines end in LF or CR LF. Among integers, a comment that goes on after a CR is a bad line, since it
  may hide keys. In a text, any other CR is part of the key, even at the end of the file, and so is a
  byte-order mark.
- A run that ends in bad input or lost output gives no warning about misread text.
- In a `--misses` file, repeats count once and stored keys are left out. The report counts both.
- `--ignore-case` covers the misses too. In a `--misses` file, another spelling of a key is a stored
  key, and one of an earlier line is a repeat. A made-up miss gets x's until it's no key in any case.
- With `--ignore-case`, the C reads A to Z as a to z itself, whatever the locale, and has a comment
  that `holds_another_key` must too.
- A limit has at most two decimals, and can be reached but not passed. Means are shown rounded up,
  so a table passes just when the mean that's shown does.
- Among equally cheap combinations, the lower hit mean plus miss mean wins, and then the first listed.
- A table has up to 2^32 slots and always keeps one free. The usual sizes start at 8.
- The family's plain shift drops the low bits that all but the odd keys share, or 4 bits if there
  are none.
- If the file without its odd keys has odd keys of its own, the misses and the shift leave those out
  too, but the `Odd:` line doesn't count them. So 150 multiples of 8, -1 and -2 get shift-3, and one
  odd key.
- A bit is weak if flipping it changes the home slot of fewer than half of the sampled keys. Bits are
  drawn for the size of the recommended table, or of the one nearest the limit.
- A cluster is a run of full slots, ranked by the probes after the first in the lookups that start
  there. The worst three are shown for the cheapest table that failed, the slowest table, and the
  recommended or nearest one.
- The only patterns that are named are weak bits, bits that cancel and repeated gaps. For text,
  they're keys or misses that the fold gave one number, and many numbers with one home.
- With text, the hash is compared with a random hash of the different numbers that the fold made. If
  any keys share a number, a cluster that other keys overflowed into is neither put down to chance
  nor said to be beyond it.
- With text, the hash is named whenever the keys of the shared slot on a cluster's "It's home to" line
  make 16 or more different numbers. That comes next, before any lines about the fold or overflow.
- A text of over 100 bytes is shown as about 40 from each end, and its length. Quotes, backslashes,
  byte-order marks and characters that could disturb a terminal are escaped too.
- A cluster with no pattern isn't put down to chance if a random hash would fill its slots that much,
  or give the keys that few homes, less than once in 10^13 tries.
- `--worst` covers just the lookups that were made.
- With `--csv`, the message that none passes goes to standard error, and neither the `Odd:` line nor
  the warning about `--worst` is printed.
