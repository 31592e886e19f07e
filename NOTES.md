# Notes

## Open questions about the spec
- **What is a key?** The spec's examples are addresses and serial numbers, and it speaks of input
  bits, so a key is a 64-bit integer. Text keys are refused. To try them, feed in the integers that
  the real program turns them into.
- **What is "the programmer's limit"?** Taken to be a mean number of probes for each lookup, which
  hits and misses must each meet. The longest single lookup can be limited as well.
- **What is "cheapest"?** Taken to be the least arithmetic for each lookup, and then the smallest
  table. An option puts the table's size first.
- **Which keys miss?** A file of keys doesn't say. The programmer can give a second file. Without
  one, the command makes up absent keys, and the report says so.

## Rules that must always hold
1. Every probe count that I'm shown is exactly what that table takes on my keys. None is an
   estimate, and none is cut short.
2. I'm never recommended a combination that broke my limit on these keys.
3. If nothing meets my limit, I'm told so. If something does, I'm recommended the cheapest.
4. A key that I repeat is counted once, and no key of mine is left out.
5. A lookup that's counted as a miss is for a key that isn't in the table.
6. The code that I'm told to use builds the very table that was measured.
