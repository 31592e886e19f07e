// Runs with --text --ignore-case.
import server/scenarios { run_command }
import ../main { csv_rows, with_tool }

const headers = "Host\nAccept\nContent-Type\nhost\nContent-Length\nETag\nCONTENT-TYPE\n"
  + "Accept-Encoding\nContent-Encoding\nHost\nCookie\netag\n"

test "with --ignore-case, a header's spellings are one key, and each fold costs more"
    with scenarios {
  with_tool(() => {
    expect csv_rows("--text --ignore-case --probing linear --slots 16 --limit 1.6", headers) == """
      first-8+low-bits,linear,16,10,8,17,5,16,69,9,fails
      first-8+multiply-top,linear,16,13,8,14,3,16,41,4,fails
      first-8+murmur,linear,16,22,8,16,4,16,56,7,fails
      last-8+low-bits,linear,16,10,8,15,5,16,60,8,fails
      last-8+multiply-top,linear,16,13,8,11,2,16,29,4,fails
      last-8+murmur,linear,16,22,8,12,4,16,40,5,fails
      fx+low-bits,linear,16,21,8,11,2,16,45,4,fails
      fx+multiply-top,linear,16,24,8,10,3,16,22,4,recommended
      fx+murmur,linear,16,33,8,11,2,16,24,3,passes
      times-31+low-bits,linear,16,41,8,12,4,16,21,3,passes
      times-31+multiply-top,linear,16,44,8,11,2,16,37,5,fails
      times-31+murmur,linear,16,53,8,11,2,16,32,5,fails
      fnv-1a+low-bits,linear,16,51,8,11,3,16,32,4,fails
      fnv-1a+multiply-top,linear,16,54,8,8,1,16,24,3,passes
      fnv-1a+murmur,linear,16,63,8,15,5,16,28,7,fails
      """
  })
}

test "without --ignore-case, each spelling is a key" with scenarios {
  with_tool(() => {
    options = "--hash first-8+multiply-top --hash fnv-1a+low-bits --probing quadratic --limit 2"
    expect csv_rows("--text {options}", headers) == """
      first-8+multiply-top,quadratic,16,6,11,17,3,22,87,8,fails
      fnv-1a+low-bits,quadratic,16,38,11,19,3,22,69,8,fails
      first-8+multiply-top,quadratic,32,6,11,16,3,22,45,4,fails
      fnv-1a+low-bits,quadratic,32,38,11,14,2,22,41,3,passes
      first-8+multiply-top,quadratic,64,6,11,15,3,22,42,4,recommended
      fnv-1a+low-bits,quadratic,64,38,11,12,2,22,25,2,passes
      """
  })
}

test "--ignore-case leaves every byte but A to Z as it is" with scenarios {
  with_tool(() => {
    options = "--ignore-case --hash first-8+low-bits --hash last-8+multiply-top --hash fx+shift-20"
      + " --hash times-31+low-bits --slots 16 --limit 2 --miss-limit 4"
    expect csv_rows("--text {options}", "A\na\nZ\nz\n@\n`\n[\n\{\nÉ\né\n_\n\u{7f}\n") == """
      first-8+low-bits,linear,16,4,10,20,7,20,64,8,recommended
      first-8+low-bits,quadratic,16,5,10,18,3,20,53,7,passes
      first-8+low-bits,double,16,9,10,15,3,20,69,7,passes
      last-8+multiply-top,linear,16,7,10,11,2,20,62,8,passes
      last-8+multiply-top,quadratic,16,8,10,11,2,20,56,7,passes
      last-8+multiply-top,double,16,12,10,11,2,20,51,7,passes
      fx+shift-20,linear,16,9,10,13,3,20,46,5,passes
      fx+shift-20,quadratic,16,10,10,14,4,20,53,9,passes
      fx+shift-20,double,16,14,10,15,4,20,43,7,passes
      times-31+low-bits,linear,16,9,10,18,5,20,31,3,passes
      times-31+low-bits,quadratic,16,10,10,16,3,20,31,3,passes
      times-31+low-bits,double,16,14,10,16,3,20,37,6,passes
      """
  })
}

test "--ignore-case covers the misses that are given" with scenarios {
  with_tool(() => {
    scenarios.write_file(
      "absent.txt",
      each("join\nhaving\norder\n", "JOIN\nfROM\nHaving\njoin\nordeR"),
    )
    options = "--ignore-case --hash times-31+murmur --hash fnv-1a+low-bits --slots 4 --limit 3"
      + " --misses absent.txt"
    expect csv_rows("--text {options}", "SELECT\r\nFrom\r\nwhere\r\nselect\r\nFROM\r\nWHERE\r\n")
      == """
        times-31+murmur,linear,4,33,3,6,3,3,8,4,passes
        times-31+murmur,quadratic,4,34,3,6,3,3,6,4,passes
        times-31+murmur,double,4,38,3,6,3,3,10,4,fails
        fnv-1a+low-bits,linear,4,26,3,4,2,3,8,4,recommended
        fnv-1a+low-bits,quadratic,4,27,3,4,2,3,8,4,passes
        fnv-1a+low-bits,double,4,31,3,5,2,3,9,4,passes
        """
  })
}

test "a report that ignores case says so, and shows each key's first spelling" with scenarios {
  with_tool(() => {
    options = "--hash first-8+multiply-top --probing linear --slots 8 --limit 1.2"
    input =
      "Content-Type\nHost\nCONTENT-LENGTH\ncontent-type\nContent-Encoding\nHOST\nContent-Length\n"
    result = run_command("--text --ignore-case {options}", input: input)
    expect result.exit_code == 1
    expect result.stdout == """
      Keys:   4 distinct (3 repeats ignored), text with lengths from 4 to 16, ignoring case
      Misses: 8 made up (your keys with an x added)
      Limit:  a mean of 1.20 probes for hits and 1.20 for misses

      PROBES for each lookup: the mean for hits, the mean for misses, and the worst one
      Means are rounded up. * meets the limit. Cost is the hash's arithmetic, in rough cycles.

      8 slots, 50% full
      hash                  cost   linear hit  miss  worst
      first-8+multiply-top    13         1.75  3.75      5

      FOLDS of your 4 keys: how many different numbers each one makes
      Keys with one number collide in every table, whichever hash follows the fold.

      fold     numbers  largest group with one number
      first-8        2  3 keys: "Content-Type", "CONTENT-LENGTH", "Content-Encoding"

      WORST CLUSTERS in the table nearest the limit: first-8+multiply-top, linear probing, 8 slots, 50% full
        The fold gave the 4 keys only 2 numbers, so they can have no more homes than that.
        The keys have 2 home slots, where a random hash would give about 2.
        1. Slots 5 to 0 (4 in a row, around the end) cost 3 extra probes in hits, and 22 in misses.
           It's home to 4 keys, 3 of which share slot 5: "Content-Type", "CONTENT-LENGTH", "Content-Encoding"
           The fold gave 3 of them one number: "Content-Type", "CONTENT-LENGTH", "Content-Encoding"
           In all, the 4 keys make 2 different numbers.
           The fold gave 3 misses the same number as a key here.

      NONE PASSES: no combination meets the limit on these keys (1 tried).
        Raise the limit, or try a larger table with --slots.
        The nearest, which still breaks it, is first-8+multiply-top, linear probing, 8 slots, 50% full.
        Hits:   7 probes in 4 lookups, mean 1.75, worst 3
        Misses: 30 probes in 8 lookups, mean 3.75, worst 5

      """
  })
}
