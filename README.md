# fitting-room

fitting-room helps you choose the hash function for a flat (open-addressed) hash table. A table that
is fast on random keys can crawl on aligned addresses or serial numbers, so this command tries cheap
hashes on your real keys. It counts every probe, explains which key patterns make clusters, and
recommends the cheapest hash, probing order and table size that meet your limit, with the C to use.

## How to run it
Put your keys in a file, one on each line. This builds the program, and asks for the smallest table
in which 3,000 aligned addresses take at most 3 probes for each lookup, on average:

    stet build
    seq 0 64 191936 > tmp/addresses.txt
    tmp/main tmp/addresses.txt --limit 3 --save memory

The report has every table's probe counts, a picture of the input bits that each hash uses, and the
worst clusters. Here is part of it:

    WORST CLUSTERS in the cheapest table that failed: low-bits, linear probing, 4,096 slots, 73% full
      The keys have 64 home slots, where a random hash would give about 2,127.
      The keys share their low 6 bits, and their homes are all a multiple of 64 slots apart.
      1. Slots 2304 to 2350 (47 in a row) cost 1,081 extra probes in hits, and 11,617 in misses.
         It's home to 47 keys, 47 of which share slot 2304: 2304, 6400, 10496, ...
         Those differ only in bits 12-17, which this hash barely uses.
         Keys that are 4096 apart keep landing together (46 pairs).
    ...
    RECOMMENDED: multiply-top, linear probing, 4,096 slots, 73% full
      It's the cheapest that meets the limit, which 49 of 108 combinations did.
      Hits:   4,545 probes in 3,000 lookups, mean 1.52, worst 5
      Misses: 57,301 probes in 20,000 lookups, mean 2.87, worst 8
      In C, for a uint64_t key:
        uint64_t slot = (key * 0x9e3779b97f4a7c15u) >> 52;
        while (holds_another_key(slot)) slot = (slot + 1) & 0xfffu;

A probe is a look at one slot, including the one that ends the search. A hit is a lookup of one of
your keys, and a miss is a lookup of an absent one. The misses are made up unless you give a file of
them with `--misses`. Real ones are better, so give them if you can.

Add `--text` if your keys are strings, and `--csv` for every table's exact totals. `--help` lists all
the options. The command exits with 0 if it recommends something, 1 if nothing passes, 2 for bad
input and 3 if its output was lost.

## What is proved and what is only tested
These rules are proved, for every run that gives an answer:
- **The probe counts are exact.** For any keys, hash, probing order and size, a table's lookups,
  total probes and worst lookup are those of a plain table that walks every probe (src/model.stet).
- **The recommendation meets your limit,** and no combination that was tried and meets it is
  cheaper. There is no recommendation only if every one broke the limit.
- **Each number or text that was read is a key exactly once,** and nothing else is a key. Integers
  keep the order in which they first appear. Two texts are one key just if their bytes are the same,
  or with `--ignore-case` differ only in A to Z against a to z. No text is lost because it's turned into
  the same number as another for hashing.
- **A miss is never one of the keys,** and there is always at least one. Each absent key in a
  `--misses` file is a miss exactly once. Without that file, integers get at least 10,000.
- **Odd keys, such as a sentinel, are counted** as the rule below says.

Each proof is about one step, such as dropping repeats or filling a table. The proof of the counts
also relies on two facts about a shortcut over long runs of full slots. Those are checked as the
program runs, and it would stop if one were false.

Everything else is only tested:
- **The steps are joined up correctly.** That covers reading the files, giving each step the right
  keys and options, collecting the counts from the cores, and printing the results. It also covers
  the exit codes and warnings, and that the program doesn't crash or hang.
- **The hashes are the ones that are named.** The proofs use the program's own arithmetic for
  hashes, folds and double hashing's step, so tests compare those with separate copies.
- **The right things are tried.** That covers the combinations and their costs, which misses are made
  up, the order and spelling of text keys, and where odd keys are left out.
- **The recommended C builds the table that was measured.** If there is a C compiler, the tests
  compile it for each hash, fold and probing order, and it has to take exactly the reported probes.
- **The explanations are sound.** The clusters and their probe counts are compared with a plain
  table's, and the odds of chance with the exact ones. The weak bits come from a sample of up to 4,096
  keys, and the causes are rules of thumb. None of these affects the recommendation.

`stet prove --thorough` checks the proofs, and `stet test --thorough --scripts` runs the tests.

## The exact rules
### The limit and the cheapest
- **The limit** is a mean number of probes that hits and misses must each meet, and is 3 by default.
  It has at most two decimals, and can be reached but not passed. Means are shown rounded up, so a
  table passes just when the mean that's shown does. `--miss-limit` gives misses their own limit.
- **`--worst`** limits any one lookup that was made. Made-up misses are only a sample, so a
  recommendation that was made on them warns that another absent key may take more probes.
- **The cheapest** has the least arithmetic, and then the fewest slots. `--save memory` swaps those.
  Ties go to the lower hit mean plus miss mean, and then to the first that's listed.
- **The cost** of arithmetic is a rough model and not a timing: 3 for a multiply, 4 for a 128-bit one
  and 1 for anything else. Quadratic probing adds 1, and double hashing 5.
- **The tables** have the three smallest power-of-two sizes that are at most 7/8 full, with linear,
  quadratic and double-hashed probing. Keys go in in the file's order.
- **The hashes** are twelve, from a plain mask to MurmurHash3's finalizer (src/hashes.stet). `--hash`
  also takes `shift-N`, `xor-shift-N` and `add-rotate-N` for any N from 1 to 63.
- **To choose what's tried,** give `--hash`, `--probing` or `--slots`. Only those can be repeated,
  and repeating any other option is bad input.

### Integer keys
- **A key** has 64 bits, and is decimal, negative, or hex after `0x` (`--hex` makes that optional).
  Blank lines and `#` comments are skipped.
- **Keys are shown** in one notation, even for a mixed file. It's hex if you give `--hex` or any key
  has `0x` or `0X`, and otherwise decimal. If any has a minus sign, those of 2^63 or more are shown as
  negative, as in -100 or -0x1. Repeats count for this, but comments and `--misses` don't. The range
  and steps on the `Keys:` line are those of the keys as they're shown.
- **Made-up misses** are up to 10,000 that continue the keys' pattern past the highest key, and
  10,000 random ones. Those count heavily against a hash that packs your keys into one solid run.
- **Odd keys,** such as a sentinel of -1, are left out of that pattern, and out of the choice of the
  plain shift hash's distance. Take the largest N from 1 to 63 for which at least 99 in 100 of the
  distinct keys have the same low N bits. Any other keys are odd, and the report's `Odd:` line gives
  their number and N. If there's no such N, no key is odd. The rule doesn't notice a sentinel among
  fewer than 100 keys, among keys that share no low bits, or that has the others' low bits.

### Text keys
With `--text`, each line's bytes are a key, without its LF or CR LF, valid UTF-8 or not. Any other CR
is part of the key, and so is a byte-order mark. Nothing is trimmed, `#` is ordinary, empty lines are
skipped and no key is odd. `--misses` is read likewise.

After the report or CSV, standard error has one warning for each input that was probably meant to be
read another way. It's for the first of these that fits, and only these are noticed:

| The input | The warning's words |
|-|-|
| begins with the bytes FF FE or FE FF | UTF-16 |
| begins with EF BB BF | byte-order mark |
| has a CR but no LF | CR line endings |

A **fold** turns a text into a 64-bit number, which the hash and double hashing's step then use. Its
cost adds to the hash's. Bytes are unsigned, and arithmetic wraps. A word is up to 8 bytes, the first
lowest, with zeros above. L is the distinct keys' mean length in bytes, rounded up.

| Fold | Number | Cost |
|-|-|-|
| first-8 | the first 8 bytes (or all), as a word | 1 |
| last-8 | the last 8 bytes (or all), as a word | 1 |
| fx | from 0, for each word: h = ((h rotated left 5) xor word) × 0x517cc1b727220a95 | 5 × (L/8, rounded up) |
| times-31 | from 0, for each byte: h = h × 31 + byte | 3L |
| fnv-1a | from 0xcbf29ce484222325, for each byte: h = (h xor byte) × 0x100000001b3 | 4L |

- **Each fold is tried** with low-bits, multiply-top and murmur, and `--hash` takes any fold joined to
  any hash, as in `fx+shift-20`. In place of the input bits, the report gives each fold's count of
  different numbers, and the largest group of keys that share one.
- **Texts that fold to one number** each get a slot, and an absent one is still a miss. So in the C,
  your `holds_another_key` has to compare the bytes, and not the number.
- **Made-up misses** come from the first of the n distinct keys and every k-th after it, where k is
  n/10,000, rounded up. Each gives two: itself with `x` added at the end, and at the start, each as
  many times as makes it absent. They may repeat. The `x` or the sample can flatter a fold or wrong it.
- **`--ignore-case`** reads A to Z as a to z, in keys and misses alike, but `É` and `é` still differ.
  The report shows each key as you first spelled it. Each fold then costs L more, or at most 8 more
  for first-8 and last-8. The C ignores case too, and so must your `holds_another_key`.

### Chance
A cluster with no pattern "may be chance", unless a random hash would do one of these less than once
in 10^13 tries:
- Put as many keys' homes in the cluster's slots. If keys overflowed into it, that's taken to be one
  for each slot, which can only favor chance.
- Give the table's keys as few home slots.

Near that limit, the odds are estimated to within a tenth. So chance is always ruled out below 0.9 in
10^13, and never above 1.1 in 10^13.

### Files that change
A file that's replaced by a rename during a run is read whole, as the old one or the new one. One
that's written in place meanwhile may not be.

## Speed, and the slow cases
On four cores, ten million random integers take 1.3 seconds and 150 MB, or 200 MB if some keys
are odd. With as many `--misses`, 14 million serial ids take 8 to 10 seconds and 350 MB. A million
short paths take about a second, and ten million take 11 seconds and 1.3 GB, or 1.8 GB with
`--ignore-case`.

These are the slow cases that are known:
- A `--slots` that leaves only a few slots free is slow, as the real table would be. 65,535 keys in
  65,536 slots take 4 seconds, and four times as many take half a minute.
- 100,000 keys that were made to defeat double hashing's multiplier take 20 seconds.
- Quadratic probing is slow if millions of misses in no order land among serial ids with some
  deleted. With 14 million of each, shuffled ids as misses take 14 seconds, and random misses 24.
- It's also slow if millions of the keys themselves land in a long run whose holes they always step
  over. The ids up to 12 million without the multiples of 3, and then 4 million in steps of 3 from
  2^24 + 1, take 35 seconds.

For the last two, four times the input takes up to eight times as long. `--probing linear --probing
double` avoids them.

bench/load.py times builds against each other. The build uses the branch counts in src/main.counts,
and bench/profile.sh says how to take them again.
