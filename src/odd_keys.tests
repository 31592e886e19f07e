import ./plain { Dump, plain_regular, plain_sharing }
import ./samples { series }

// The number of odd keys, and of the low bits that the others share.
fn found_in(keys: [u64]) -> (Int, Int)? {
  find(KeyList.of(keys)).map(odd => (Int(odd.count), Int(odd.shared.count)))
}

fn regular(keys: [u64]) -> List<u64> {
  list = KeyList.of(keys)
  if find(list) is some(odd) { leave_out(list, odd).unpacked() } else { keys }
}

test "at most one key in 100 is odd" {
  expect found_in(series(0, 8, 99) + [1]) == (1, 3)
  expect found_in(series(0, 8, 98) + [1]) is none
  expect found_in(series(0, 8, 198) + [1, 3]) == (2, 3)
  expect found_in(series(0, 8, 197) + [1, 3]) is none
}

test "the most bits that enough keys share decide which are odd" {
  expect found_in(series(1, 7, 2) + series(0, 4096, 198)) == (2, 12)
  expect found_in(series(0, 4096, 99) + [8]) == (1, 12)
  expect found_in(series(5, u64(1) << 57, 128) + [4]) == (1, 57)
}

test "a sentinel isn't noticed if the keys share no low bits, or it has theirs" {
  expect found_in(series(0, 1, 500) + [u64.max_value()]) is none
  expect found_in(series(7, 8, 500) + [u64.max_value()]) is none
}

test "keys that share 63 bits aren't odd" {
  expect found_in([7]) is none and found_in([0, u64(1) << 63]) is none
}

test "a key that's only odd once the odd ones are gone is left out too" {
  pages = series(0, 4096, 99)
  expect found_in(pages + [8, 1]) == (1, 3) and found_in(pages + [8]) == (1, 12)
  expect regular(pages + [8, 1]) == pages
}

test "odd keys are found anywhere in a long list, even a whole batch of them" {
  (aligned, at) = (series(0, 8, 39_600), each(0, 32_700, 39_600))
  keys = aligned[..at] + series(1, 2, 400) + aligned[at..]
  expect found_in(keys) == (400, 3) and regular(keys) == aligned
  expect found_in(keys + [801]) is none
}

test "the odd keys are those of the plain version" (dump: Dump) {
  keys = dump.keys()
  (bits, others) = plain_sharing(keys)
  expect found_in(keys) == if others == keys { none } else { (keys.size - others.size, bits) }
  expect regular(keys) == plain_regular(keys)
}
