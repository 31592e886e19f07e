# Reviews

## 2027-01-07, at 9f5dbc7 (after `--ignore-case`)
**I found no bug.**

### What I tried
- About 12,000 random text files, with and without `--ignore-case`, and 7,500 of integers, against
  test/plain.py's table and my own reading of the rules. For text I compared every count, cost and
  verdict, the spellings shown, the clusters and who's blamed. For integers I compared sampled counts
  on given misses, the odd keys and the clusters.
- The C for `--ignore-case`, compiled for each fold with seven hashes outside its family, on keys of
  all bytes with their case swapped.
- 33 families of 900,000 keys, such as paths, timestamps, UUIDs and doubles (each under a second),
  7.3 million texts (under 7 seconds), a key of 200 MB, 20,000 runs of x's, and 2^32 slots.
- Pipes that stall for 75 seconds, links, folders, files in /proc, input that's partly read already,
  a file that's renamed over during a run, its own report as keys, a full disk, and extreme options.

### For the owner to decide
Each of these is as README.md or NOTES.md says, but could mislead a user. The worst is first.

1. **A file with other line endings or another encoding passes as text, with no warning.**
   `printf 'Host\rAccept\rCookie\r'` with `--text` is one key of 19 bytes, and gets a recommendation
   of 8 slots. `Host`, `host` and `Accept` in UTF-16 with CR LF are four keys with `--ignore-case`. In
   UTF-8 with a byte-order mark they're three, and such a file's first key counts as a miss if
   `--misses` has it too. Should these get a warning?
2. **Made-up text misses can change the recommendation, either way.** The hex numbers `0` to `63`
   with `--text --save memory` get fx+low-bits, double probing and 128 slots, at 2.89 probes a miss.
   The next 100 numbers take 4.79 there, over the limit of 3. And `user000000` to `user899999` get
   4,194,304 slots, where half that is enough for the next 100,000 ids.
3. **A null pointer still flatters a table,** since it has the others' low bits. Take 40,000
   addresses from 0x55d0c0de0010 in steps of 16, with `--limit 2`. Add-rotate-7 with linear probing in
   65,536 slots fails, at 2.54 probes a miss. Add the key 0, and it's recommended, at 1.97. You
   accepted this limit, but 0 may be the commonest sentinel among addresses.
4. **The fold can still get all the blame for the hash's cluster,** if no one slot has 16 numbers.
   On `id00000` to `id09998`, `--text --hash times-31+low-bits --probing linear --slots 32768` has 150
   slots in a row that are "too full to be chance". Add `id0500O` (a letter O), and that line goes.
   The only cause that's given for the 151 keys is "The fold gave 2 of them one number".
5. **Long keys that differ only in the middle look the same.** Of 50 URLs of 109 bytes with an id at
   byte 53, first-8's group shows three identical examples, so they can't be found in the file.

I also saw two limits that you've accepted. A text file that's rewritten in place was measured
part-written, and 65,535 keys in 65,536 slots took 6 seconds. I didn't try keys made to defeat double
hashing.

## 2027-01-07, at 1bce2eb (a second look)
**I found two bugs.** Neither changes a count or a recommendation.

### Bugs
1. **Serial ids with a large `--misses` file take minutes.** Here one id in 5,000 has been deleted,
   and the misses are the ids that come next.

       seq 14000000 | awk 'NR%5000' > ids
       seq 14000001 28000000 > next
       tmp/main ids --misses next

   - It should take seconds. README.md gives 1.3 seconds for ten million keys, and its only slow cases
     are a nearly full `--slots` and keys that were made to defeat double hashing. These files take 4.5
     seconds with `--probing linear --probing double`, and `ids` alone takes 1.7.
   - It took 181 seconds on four cores, and printed nothing meanwhile. With no id deleted it took 81.
     With 7 million of each it took 25, so the time grows faster than the files do.
   - `--hash low-bits --probing quadratic --slots 16777216` alone took 78 seconds. Its total of
     33,565,572,630 probes is right, and a few lines of C that I wrote for these keys got it in 0.1.
2. **Clusters are put down to chance in a table with far too few home slots for that.**

       seq -f 'var%g' 1000 | tmp/main --text

   - The recommended table's section begins "The keys have 670 home slots, where a random hash would
     give about 791." A random hash gives 1,000 keys that few of 2,048 slots once in 10^29 tries, by
     the exact distribution. NOTES.md rules out chance beyond once in 10^13, so its clusters should
     say "the table has too few home slots for chance".
   - All three say "No key pattern stands out, so it may be chance."
   - So do those of the recommended tables for `seq 5000 | tmp/main --text` (once in 10^24) and
     `seq 0 100 39900 | tmp/main --probing double` (once in 10^28). The last says it just after "their
     homes are all a multiple of 4 slots apart".

### What I tried
- The integer report on 4,000 random files, in mixed notations, against test/plain.py's table and my
  own reading of the rules. I compared the keys' range and steps, the columns of probes, the input
  bits, and each cluster's homes, examples, bits and gaps. All agreed.
- The odds of each table whose cluster "may be chance", for 22 families of keys at 17 sizes.
- 24 families of 7 million integers (each within 3 seconds), 100 million lines with many repeats (17
  seconds), 7 million texts with as many misses (9 seconds), and files of 4.5 GB.
- Keys from a terminal, a socket that's reset and a non-blocking pipe, closed input and output, file
  names that aren't UTF-8, and malformed options. Reports were the same on 1 to 64 threads, and under
  valgrind.

### For the owner to decide
These are besides the five above.

1. **A cluster that the misses pile onto "may be chance" too,** since only the keys' patterns are
   looked at. Take 3,000 random 32-bit keys, with `seq 65536 65536 200000000` as the misses. Low-bits
   gives all 3,051 misses slot 0, so a run of 4 slots costs 6,102 extra probes and is the worst
   cluster. Nothing says that the misses are aligned. Should it?
2. **Integer keys can be shown in a form that the file doesn't have,** and so can't be found there.
   The timestamp 1700000000000 is shown as 0x18bcfe56800, and `seq -100 -1` as "from
   0xffffffffffffff9c to 0xffffffffffffffff". Texts are shown as they were spelled. Should these be?
3. **A second `--misses` or `--limit` replaces the first with no warning,** though a second `--hash`
   adds to it. So with `--misses a --misses b`, the recommendation isn't checked against a.
