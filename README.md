# fitting-room

Tries cheap hash functions on your real keys, shows which key patterns make them cluster in a flat
(open-addressed) table, and recommends the cheapest combination that meets your limit.

    stet build
    seq 0 64 191936 > addresses.txt
    tmp/main addresses.txt --limit 3 --save memory

The report has every table's probe counts, a picture of the input bits that each hash uses, and the
worst clusters. Here's a little of it:

    WORST CLUSTERS in the cheapest table that failed: low-bits, linear probing, 4,096 slots, 73% full
      The keys have 64 home slots, where a random hash would give about 2,127.
      The keys share their low 6 bits, and their homes are all a multiple of 64 slots apart.
      1. Slots 2304 to 2350 (47 in a row) cost 1,081 extra probes in hits, and 11,617 in misses.
         It's home to 47 keys, 47 of which share slot 2304: 2304, 6400, 10496, ...
         Those differ only in bits 12-17, which this hash barely uses.
         Keys that are 4096 apart keep landing together (46 pairs).
    ...
    RECOMMENDED: multiply-top, linear probing, 4,096 slots, 73% full
      It's the cheapest that meets the limit, which 49 of 108 combinations did.
      Hits:   4,545 probes in 3,000 lookups, mean 1.52, worst 5
      Misses: 57,301 probes in 20,000 lookups, mean 2.87, worst 8
      In C, for a uint64_t key:
        uint64_t slot = (key * 0x9e3779b97f4a7c15u) >> 52;
        while (holds_another_key(slot)) slot = (slot + 1) & 0xfffu;

More ways to run it:

    tmp/main addresses.txt --limit 1.2 --miss-limit 2 --worst 16
    tmp/main addresses.txt --hash multiply-top --probing linear --slots 8192   # look into one table
    seq 32 64 191936 > absent.txt
    tmp/main addresses.txt --misses absent.txt --csv                           # all exact totals
    seq -f 'user%06g' 3000 > names.txt
    tmp/main names.txt --text                                                  # text keys
    tmp/main names.txt --text --ignore-case                                    # Host is host

It exits with 0 if it recommends something, 1 if nothing passes, 2 for bad input and 3 if its output
was lost. `--help` lists the options. Only `--hash`, `--probing` and `--slots` can be repeated, and
repeating any other is bad input.

## What it measures
- **Keys** are 64-bit integers, one on each line: decimal, negative, or hex after `0x` (`--hex`
  makes that optional). Blank lines and `#` comments are skipped. Keys go in in the file's order,
  and a repeated one counts once.
- **Keys are shown** in hex if you give `--hex` or any key in the file has `0x` or `0X`, and
  otherwise in decimal. If any has a minus sign, those of 2^63 or more are shown as negative, as in
  -100 or -0x1. So a mixed file is shown in one notation. Repeats count for this, but comments and
  `--misses` don't. The range and steps on the `Keys:` line are those of the keys as they're shown.
- **Hashes.** There are twelve, from a plain mask to MurmurHash3's finalizer (src/hashes.stet).
  `--hash` also takes `shift-N`, `xor-shift-N` and `add-rotate-N` for any N from 1 to 63.
- **Tables** have the three smallest power-of-two sizes that are at most 7/8 full, with linear,
  quadratic and double-hashed probing.
- **A probe** is a look at one slot, including the one that ends the search. Every key is a hit.
- **Misses** come from `--misses`. Without it, up to 10,000 are drawn from the keys' own pattern,
  continued past the highest key, and 10,000 more are random. Give your own if you have them, since
  random ones count heavily against a hash that packs your keys into one solid run. Made-up misses
  are a sample, so another absent key may take more probes than `--worst` allows. A recommendation
  that was made with `--worst` on such misses says so.
- **Odd keys**, such as a sentinel of -1, are left out of the pattern. Take the largest N from 1 to
  63 for which at least 99 in 100 of the distinct keys have the same low N bits. The other keys are
  odd, and if there's no such N, none is. The made-up misses and the family's plain shift are those
  that the file would get without its odd keys. An odd key still counts everywhere else: it's in
  every table, is a hit, and is never a miss. The rule doesn't notice a sentinel among fewer than
  100 keys, among keys that share no low bits, or that has the others' low bits. If there are odd
  keys, the report's `Odd:` line gives their number and N.
- **The limit** is a mean number of probes that hits and misses must each meet, and is 3 by default.
  It has at most two decimals, and can be reached but not passed. Means are shown rounded up, so a
  table passes just when the mean that's shown does.
- **Cheapest** means the least arithmetic, and then the fewest slots. `--save memory` swaps those.
  Ties go to the lower hit mean plus miss mean, and then to the first that's listed.
  The cost of arithmetic is a rough model and not a timing: 3 for a multiply, 4 for a 128-bit one
  and 1 for anything else. Quadratic probing adds 1, and double hashing 5.

## Text keys
With `--text`, each line's bytes are a key, without its LF or CR LF, valid UTF-8 or not. Nothing is
trimmed, `#` is ordinary, empty lines are skipped and no key is odd. `--misses` is read likewise.

A file that was probably meant to be read another way is still read like that. But after the report
or CSV, standard error has one warning for each such input, for the first of these that fits:

| The input | The warning's words |
|-|-|
| begins with the bytes FF FE or FE FF | UTF-16 |
| begins with EF BB BF | byte-order mark |
| has a CR but no LF | CR line endings |

Only these are noticed. UTF-16 without its mark isn't, and nor is a file that mixes CR alone with LF.

A **fold** turns a key into a 64-bit number, which the hash and double hashing's step then use. Bytes
are unsigned, and arithmetic wraps. A word is up to 8 bytes, the first lowest, with zeros above. L is
the distinct keys' mean length in bytes, rounded up. The fold's cost adds to the hash's.

| Fold | Number | Cost |
|-|-|-|
| first-8 | the first 8 bytes (or all), as a word | 1 |
| last-8 | the last 8 bytes (or all), as a word | 1 |
| fx | from 0, for each word: h = ((h rotated left 5) xor word) × 0x517cc1b727220a95 | 5 × (L/8, rounded up) |
| times-31 | from 0, for each byte: h = h × 31 + byte | 3L |
| fnv-1a | from 0xcbf29ce484222325, for each byte: h = (h xor byte) × 0x100000001b3 | 4L |

Each is tried with low-bits, multiply-top and murmur, and `--hash` takes any fold joined to any hash,
as in `fx+shift-20`. Texts that fold to one number each get a slot, and an absent one is still a miss.
In place of the input bits, the report gives each fold's count of different numbers, and the largest
group of keys that share one. The C takes `const unsigned char *text` and `size_t length`, and your
`holds_another_key` has to compare those bytes, and not the folded number.

**Made-up misses.** With n distinct keys in the file's order, take the first and every k-th after it,
where k is n/10,000, rounded up. Each gives two misses: itself with `x` added at the end, and itself
with `x` added at the start, each as many times as makes it absent. They may repeat. Real misses are
better, so give `--misses` if you can. An added `x` can flatter a fold or wrong it, and so can the
sample: of a million serial ids, it takes only those that end in the same two digits.

**Ignoring case.** With `--text --ignore-case`, texts that differ only in A to Z against a to z are
one key, and the later ones are repeats. Every other byte stays as it is, so `É` and `é` still
differ. No miss, given or made up, is another spelling of a key. The report shows each key as you
first spelled it. Every fold reads A to Z as a to z, which adds L to its cost, or at most 8 for
first-8 and last-8. The C does that too, and your `holds_another_key` has to compare the same way.

## Chance
A cluster with no pattern "may be chance", unless a random hash would do one of these less than once
in 10^13 tries:
- Put as many keys' homes in the cluster's slots. If keys overflowed into it, that's taken to be one
  for each slot, which can only favor chance.
- Give the table's keys as few home slots.

The odds are estimates, and near that limit they're within a tenth of the exact ones. So chance is
always ruled out below 0.9 in 10^13, and never above 1.1 in 10^13.

## Speed
On four cores, a million integers take about a tenth of a second, four million take 0.3 to 0.8
seconds and 25 to 70 MB, and ten million random ones take 1.3 seconds and 150 MB. If some keys are
odd, the others are briefly copied, so ten million can take 200 MB. With as many `--misses`, 3.5
million serial ids take under 2 seconds, and 14 million take 8 to 10 seconds and 350 MB.

These are the slow cases that are known:
- A `--slots` that leaves only a few slots free, as the real table would be. 65,535 keys in 65,536
  slots take 4 seconds, and four times as many take half a minute.
- Keys that were made to defeat double hashing's multiplier. 100,000 of those take 20 seconds.
- Quadratic probing, if millions of misses in no order land among serial ids with some deleted. With
  14 million of each, shuffled ids as misses take 14 seconds, and random misses 24.
- Quadratic probing, if millions of the keys themselves land in a long run whose holes they always
  step over. The ids up to 12 million without the multiples of 3, and then 4 million in steps of 3
  from 2^24 + 1, take 35 seconds.

For the last two, four times the input takes up to eight times as long. `--probing linear --probing
double` avoids them.

A million short paths take about a second and 150 MB, even if a fold gives them all one number. Ten
million take 11 seconds and 1.3 GB. `--ignore-case` keeps each key's spelling too, so those take
200 MB and 1.8 GB.

bench/load.py times builds on six large files, and checks that their reports agree. The build uses
the branch counts in src/main.counts. To take them again, set `STET_CORES=1` and run
`stet build --profile -- sh SCRIPT`, where the script runs tmp/main on each of those files. That
takes about a quarter of an hour.

## How far to trust it
The proofs are about runs that give an answer. That it never crashes or hangs is only tested.

Each rule below is proved of one step, such as dropping repeats or filling a table. That the command
gives each step the right file, keys and options is only tested. So are reading the lines and the
numbers on them, and printing the results.

**Proved**
- **Integer keys.** Each number that was read is a key exactly once, in the order of first
  appearance. Nothing else is a key.
- **Text keys.** Each line that was read is a key exactly once, and nothing else is. Two lines are
  one key just if their bytes are the same. No key or miss is lost by folding to the same number as
  another. The keys' order is only tested.
- **With case ignored,** two lines are one key just if they differ only in A to Z against a to z. No
  miss is another spelling of a key, and the folds see both in lower case. Which spelling is shown
  is only tested.
- **Misses,** integer or text, are never keys in the table, and there's always at least one. With
  `--misses`, each of that file's keys that isn't in the table is a miss exactly once. Without it,
  integers get at least 10,000. Which ones are made up, and that 10,000 are random, is only tested.
- **Odd keys.** Whether there are any, how many, and the low bits that the others share are just as
  the rule says. Leaving them out of the made-up misses and the shift, and out of nothing else, is
  only tested.
- **Each table's counts** of lookups, total probes and the worst lookup are exact, for hits and for
  misses. They're those of a plain table that stores whole keys and walks every probe
  (src/model.stet). That holds for any keys, including texts that fold to one number, and for any
  hash, probing order and size up to 2^32 slots. Two things are only tested:
  - That a table's fold, hash and double-hashing step are the ones that are named. The plain table
    uses the program's own arithmetic for those.
  - Collecting the counts from the cores that built the tables.
- **The recommendation** is a combination that was tried, and its measured counts meet your limit.
  No other that meets it is cheaper. There's no recommendation only if every one broke the limit.
  Which combinations are tried, and what each costs, is only tested.

**Checked as it runs**
- Linear and quadratic probing share a shortcut over long runs of full slots. It checks two facts
  whenever it's updated, and would stop the program if one were false. The proof of the counts
  relies on those checks.

**Only tested**
- The hashes, against separate copies at every size from 2 to 2^32 slots.
- Jobs that finish in any order: by hand in src/trials.tests, and on real threads with up to 40,000
  keys or 2^32 slots in test/shared.py. Every count is compared with a plain table's.
- The clusters and their probe counts, which are compared with a plain table's, up to 2^32 slots.
- The recommended C. A small interpreter checks its first five slots at every size. If there's a C
  compiler, it's also compiled for every hash and probing order at five sizes, and for a few at
  others up to 2^32 slots, and has to take exactly the probes that were reported.
- The C for text. If there's a C compiler, test/texts.py compiles it for each fold with three hashes
  and every probing order. It has to take the reported probes, with unreadable memory on each side of
  the key in turn. That script also compares the counts, the folds' groups and the clusters with a
  plain table's. test/ignore_case.sh does it all again with `--ignore-case`, and gives the C keys in
  mixed case.
- Reading integers, which is done in pieces, and is compared with reading one line at a time. A file
  that's replaced by a rename during a run is read whole, as the old one or the new one. One that's
  written in place meanwhile may not be.
- That a repeated option is refused, the warnings about misread text, and the notation that keys are
  shown in.
- That serial ids with many misses are quick, in test/serial_ids.py and test/large.sh.
- The odds of chance, against the exact ones for up to 5,000 keys in up to 2^32 slots, and against
  the normal curve for 2^31 keys.
- The exit codes, the weak bits and the explanations. The weak bits come from a sample of up to
  4,096 keys, and the explanations are rules of thumb. Neither affects the recommendation.
