fn numbers_for(text: Str) -> Text { Fold.all.map(fold => fold.number(text).hex(1)).join(" ") }

// These were worked out with Python's unbounded integers.
test "each fold gives a known number" {
  expect numbers_for("a") == "61 61 e0456665d3e60275 61 af63dc4c8601ec8c"
  expect numbers_for("exactly8")
    == "38796c7463617865 38796c7463617865 8bdeed1c06d904c9 2a072f204ec 8442757b5ef08e11"
  expect numbers_for("user000123")
    == "3130303072657375 3332313030307265 a46f7b4bd1c702e1 b594a1f4f3d8d 11300e0a6330c772"
  expect numbers_for("sixteen bytes ok")
    == "206e656574786973 6b6f207365747962 8316f3afb05d1265 c4084102fb035e95 dbcfb46d6e73ddba"
  expect numbers_for("café crème brûlée")
    == "726320a9c3666163 65a9c36cbbc37262 6e6c1a13790700cd cd89813bcabc639d 5959b38614d2c4"
}

test "a fold's cost goes by the keys' mean length" {
  (mean_length, costs) = each((1, [1, 1, 5, 3, 4]), (8, [1, 1, 5, 24, 32]), (9, [1, 1, 10, 27, 36]))
  expect Fold.all.map(fold => Folding { fold, mean_length }.cost()) == costs
}

test "ignoring case adds the mean length, but at most 8 for first-8 and last-8" {
  (mean_length, costs) =
    each((7, [8, 8, 12, 28, 35]), (8, [9, 9, 13, 32, 40]), (9, [9, 9, 19, 36, 45]))
  expect Fold.all.map(fold => Folding { fold, mean_length, ignore_case: true }.cost()) == costs
}

test "a hash can be asked for by its name, with a fold or without" (name: HashName) {
  expect HashName.read("{name}") == name
}

test "other names are refused" {
  name =
    each("", "fx", "fx+", "+murmur", "murmur+fx", "fx+fx+murmur", "first_8+murmur", "fx+shift-0")
  expect HashName.read(name) is none
}
