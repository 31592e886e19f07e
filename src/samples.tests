// Keys, and files of them, for any test to use.
pub fn series(first: u64, step: u64, count: Size) -> List<u64> {
  List.filled_by(count, index => first + step * u64(index))
}

pub fn file_of(keys: [Int]) -> Text { keys.map(key => "{key}\n").join("") }

// A file of the keys that `seq` prints for these arguments.
pub fn seq(first: Int, step: Int, last: Int) -> Text {
  file_of(List.filled_by((last - first) / step + 1, index => first + index * step))
}
