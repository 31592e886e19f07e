# fitting-room

Tries cheap hash functions on your real keys, shows which key patterns make them cluster in a flat
(open-addressed) table, and recommends the cheapest combination that meets your limit.

    stet build
    seq 0 64 191936 > addresses.txt
    tmp/main addresses.txt --limit 3 --save memory

The report has every table's probe counts, a picture of the input bits that each hash uses, and the
worst clusters. Here's a little of it:

    WORST CLUSTERS in the cheapest table that failed: low-bits, linear probing, 4,096 slots, 73% full
      The keys have 64 home slots, where a random hash would give about 2,127.
      The keys share their low 6 bits, and their homes are all a multiple of 64 slots apart.
      1. Slots 2304 to 2350 (47 in a row) cost 1,081 extra probes in hits, and 11,617 in misses.
         It's home to 47 keys, 47 of which share slot 2304: 2304, 6400, 10496, ...
         Those differ only in bits 12-17, which this hash barely uses.
         Keys that are 4096 apart keep landing together (46 pairs).
    ...
    RECOMMENDED: multiply-top, linear probing, 4,096 slots, 73% full
      It's the cheapest that meets the limit, which 49 of 108 combinations did.
      Hits:   4,545 probes in 3,000 lookups, mean 1.52, worst 5
      Misses: 57,301 probes in 20,000 lookups, mean 2.87, worst 8
      In C, for a uint64_t key:
        uint64_t slot = (key * 0x9e3779b97f4a7c15u) >> 52;
        while (holds_another_key(slot)) slot = (slot + 1) & 0xfffu;

More ways to run it:

    tmp/main addresses.txt --limit 1.2 --miss-limit 2 --worst 16
    tmp/main addresses.txt --hash multiply-top --probing linear --slots 8192   # look into one table
    seq 32 64 191936 > absent.txt
    tmp/main addresses.txt --misses absent.txt --csv                           # all exact totals

It exits with 0 if it recommends something, 1 if nothing passes, 2 for bad input and 3 if its output
was lost. `--help` lists the options.

## What it measures
- **Keys** are 64-bit integers, one on each line: decimal, negative, or hex after `0x` (`--hex`
  makes that optional). Blank lines and `#` comments are skipped. Keys go in in the file's order,
  and a repeated one counts once.
- **Hashes.** There are twelve, from a plain mask to MurmurHash3's finalizer (src/hashes.stet).
  `--hash` also takes `shift-N`, `xor-shift-N` and `add-rotate-N` for any N from 1 to 63.
- **Tables** have the three smallest power-of-two sizes that are at most 7/8 full, with linear,
  quadratic and double-hashed probing.
- **A probe** is a look at one slot, including the one that ends the search. Every key is a hit.
- **Misses** come from `--misses`. Without it, up to 10,000 are drawn from the keys' own pattern,
  continued past the highest key, and 10,000 more are random. Give your own if you have them, since
  random ones count heavily against a hash that packs your keys into one solid run.
- **The limit** is a mean number of probes that hits and misses must each meet, and is 3 by default.
- **Cheapest** means the least arithmetic, and then the fewest slots. `--save memory` swaps those.
  The cost of arithmetic is a rough model and not a timing: 3 for a multiply, 4 for a 128-bit one
  and 1 for anything else. Quadratic probing adds 1, and double hashing 5.

On four cores, a million keys take about a tenth of a second, four million take 0.3 to 0.8 seconds
and 25 to 70 MB, and ten million random ones take 1.3 seconds and 150 MB. A `--slots` that leaves
only a few slots free is slow, as the real table would be: 65,535 keys in 65,536 slots take 6 seconds.

bench/load.py times builds on six large files, and checks that their reports agree. The build uses
the branch counts in src/main.counts. To take them again, set `STET_CORES=1` and run
`stet build --profile -- sh SCRIPT`, where the script runs tmp/main on each of those files.

## How far to trust it
**Proved**
- Given the measured counts and a limit, the combination that's chosen is one that was tried, and
  its exact totals meet the limit. No other that meets it is cheaper, and none is chosen only if
  every one broke it.

**Only tested**
- That the keys have each number that was read exactly once, and nothing else. They're compared with
  a plain Set.
- That no key in the table is among the misses, and every other number read from `--misses` is.
- The probe counts. The tables keep one bit for each slot, search in batches and jump over slots
  that they know are full, and one table stands for others that would be the same. So they're
  compared with a plain table that stores the keys and walks every probe. So are the clusters.
- The recommended C, which is compiled for every hash and probing order, and has to take exactly the
  probes that were reported.
- Reading the keys, which is done in pieces, and is compared with reading one line at a time.
- Reading the options, the costs, the weak bits, the explanations, and printing the counts and the
  verdict. The weak bits come from a sample of up to 4,096 keys, and the explanations are rules of
  thumb. Neither affects the recommendation.
