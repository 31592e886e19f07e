# Reviews

## 2027-01-07, at 9f5dbc7 (after `--ignore-case`)
**I found no bug.**

### What I tried
- About 12,000 random text files, with and without `--ignore-case`, and 7,500 of integers, against
  test/plain.py's table and my own reading of the rules. For text I compared every count, cost and
  verdict, the spellings shown, the clusters and who's blamed. For integers I compared sampled counts
  on given misses, the odd keys and the clusters.
- The C for `--ignore-case`, compiled for each fold with seven hashes outside its family, on keys of
  all bytes with their case swapped.
- 33 families of 900,000 keys, such as paths, timestamps, UUIDs and doubles (each under a second),
  7.3 million texts (under 7 seconds), a key of 200 MB, 20,000 runs of x's, and 2^32 slots.
- Pipes that stall for 75 seconds, links, folders, files in /proc, input that's partly read already,
  a file that's renamed over during a run, its own report as keys, a full disk, and extreme options.

### For the owner to decide
Each of these is as README.md or NOTES.md says, but could mislead a user. The worst is first.

1. **A file with other line endings or another encoding passes as text, with no warning.**
   `printf 'Host\rAccept\rCookie\r'` with `--text` is one key of 19 bytes, and gets a recommendation
   of 8 slots. `Host`, `host` and `Accept` in UTF-16 with CR LF are four keys with `--ignore-case`. In
   UTF-8 with a byte-order mark they're three, and such a file's first key counts as a miss if
   `--misses` has it too. Should these get a warning?
2. **Made-up text misses can change the recommendation, either way.** The hex numbers `0` to `63`
   with `--text --save memory` get fx+low-bits, double probing and 128 slots, at 2.89 probes a miss.
   The next 100 numbers take 4.79 there, over the limit of 3. And `user000000` to `user899999` get
   4,194,304 slots, where half that is enough for the next 100,000 ids.
3. **A null pointer still flatters a table,** since it has the others' low bits. Take 40,000
   addresses from 0x55d0c0de0010 in steps of 16, with `--limit 2`. Add-rotate-7 with linear probing in
   65,536 slots fails, at 2.54 probes a miss. Add the key 0, and it's recommended, at 1.97. You
   accepted this limit, but 0 may be the commonest sentinel among addresses.
4. **The fold can still get all the blame for the hash's cluster,** if no one slot has 16 numbers.
   On `id00000` to `id09998`, `--text --hash times-31+low-bits --probing linear --slots 32768` has 150
   slots in a row that are "too full to be chance". Add `id0500O` (a letter O), and that line goes.
   The only cause that's given for the 151 keys is "The fold gave 2 of them one number".
5. **Long keys that differ only in the middle look the same.** Of 50 URLs of 109 bytes with an id at
   byte 53, first-8's group shows three identical examples, so they can't be found in the file.

I also saw two limits that you've accepted. A text file that's rewritten in place was measured
part-written, and 65,535 keys in 65,536 slots took 6 seconds. I didn't try keys made to defeat double
hashing.
