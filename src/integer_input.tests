import system { FakeDisk, FakeStdin }
import ./packed { KeyList }
import ./plain { Dump, plain_regular }

// The keys have to be distinct, and the misses absent.
pub fn input_of(keys: [u64], misses: [u64], family: [Hash]) -> IntegerInput {
  IntegerInput {
    stored: Keys.of(KeyList.of(keys)),
    pattern: Pattern.of(KeyList.of(keys)),
    notation: Notation {},
    odd: none,
    absent: Misses { list: KeyList.of(misses), source: :given(0, 0) },
    family,
  }
}

test "the shift and the misses are those without the odd keys, and the table has every key" (
  dump: Dump,
) with Stdin = FakeStdin(""), Fs, Disk, FileInfo, FileControl = FakeDisk.new() {
  all = dump.keys()
  for key in all { Stdin.input.extend("{key}\n") }
  files = Files { keys: InputFile.standard(), misses: none }
  (input, tried) =
    try_all(files, :decimal, Choices { hashes: [], orders: [:linear], slots: [1024] })
  expect input.stored.list.unpacked() == all
  expect tried.all(trial => trial.hits.lookups == all.size)

  regular = Keys.of(KeyList.of(plain_regular(all)))
  (pattern, stored) = (Pattern.of(regular.list), Set.of(all))
  expect input.family == hashes.family(pattern.alignment())
  drawn = misses.made_up(regular, regular.list, pattern).list.unpacked()
  expect input.absent.list.unpacked() == drawn.filter(key => not stored.has(key))
}
