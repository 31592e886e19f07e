# Notes

## Open questions about the spec
None.

## Rules that must always hold
1. Every probe count that I'm shown is exactly what that table takes on my keys. None is an
   estimate, and none is cut short, even for a table that's sure to fail.
2. I'm recommended the cheapest combination that meets my limit on these keys, and never one that
   broke it. If none meets it, I'm told so.
3. Each of my different keys is in every table, counts once as a hit and is never counted as a miss,
   even if it's odd or repeated. Texts are one key only if their bytes are the same, or with
   `--ignore-case` differ only in A to Z against a to z. Folding to one number doesn't make them so.
4. The code that I'm told to use builds the very table that was measured.
5. No limit or file of misses that I give is silently dropped.

## Other rules that a user would notice
### Input
- A negative key is its 64-bit two's complement, so -1 and 0xffffffffffffffff are one key.
- One bad line, a file with no keys, or a `--misses` file with only stored keys stops the run.
- Among integers, lines end in LF or CR LF, and a comment that goes on after a CR is a bad line,
  since it may hide keys.
- In a `--misses` file, repeats count once and stored keys are left out. The report counts both. With
  `--ignore-case`, another spelling of an earlier line is a repeat, and of a key, a stored key.

### What's tried
- The same input always gets the same report. Made-up integer misses use a fixed seed, and may
  repeat.
- A table has up to 2^32 slots and always keeps one free. The usual sizes start at 8.
- The family's plain shift drops the low bits that all but the odd keys share, or 4 bits if there
  are none.
- If the file without its odd keys has odd keys of its own, the misses and the shift leave those out
  too, but the `Odd:` line doesn't count them. So 150 multiples of 8, -1 and -2 get shift-3, and one
  odd key.

### Weak bits and clusters
- A bit is weak if flipping it changes the home slot of fewer than half of the sampled keys. Bits are
  drawn for the size of the recommended table, or of the one nearest the limit.
- A cluster is a run of full slots, ranked by the probes after the first in the lookups that start
  there. The worst three are shown for the cheapest table that failed, the slowest table, and the
  recommended or nearest one.
- For integers, the only patterns that are named are weak bits, bits that cancel and repeated gaps.
- For text, the hash is named if the keys of the shared slot on a cluster's "It's home to" line make
  16 or more different numbers. The fold is named if it gave some of the cluster's keys one number,
  or gave a miss the number of one of them. A cluster may name both, and the hash then comes first.
- With text, the hash is compared with a random hash of the different numbers that the fold made. If
  any keys share a number, a cluster that other keys overflowed into is neither put down to chance
  nor said to be beyond it.

### Output
- Hex is shown in lower case, and no key has leading zeros. A key written as -0 has a minus sign.
- Steps are in decimal, and so are gaps under 2^32, whatever the keys' notation. Larger gaps are hex.
- A text of over 100 bytes is shown as about 40 from each end, and its length. Quotes, backslashes,
  byte-order marks and characters that could disturb a terminal are escaped.
- With `--ignore-case`, the C doesn't depend on the locale, and has a comment that
  `holds_another_key` must ignore case too.
- A run that ends in bad input or lost output gives no warning about misread text.
- With `--csv`, the message that none passes goes to standard error, and neither the `Odd:` line nor
  the warning about `--worst` is printed.
