// Text keys: how they're read, and the absent ones that each table is asked for.
import ./misses { Source }
import ./model { are_absent }

// Returns each line that isn't empty, without its LF or CR LF.
pub fn lines_in(file: [u8]) -> List<[u8]> {
  var lines = List<[u8]>(), rest = file
  while not rest.is_empty() {
    (before, after) = rest.cut('\n')
    line = if after is none { before } else { before.strip_suffix("\r") else before }
    if not line.is_empty() { lines.push(line) }
    rest = after else break
  }

  lines
}

// Signs that a file's lines aren't the keys that the programmer meant.
pub table Misreading | message: Str {
  utf_16             | "looks like UTF-16, but was read as bytes, so the keys may not be yours"
  byte_order_mark    | "begins with a byte-order mark, which was read as part of its first line"
  cr_endings         | "seems to have CR line endings, but no LF, so it was read as one line"
}

pub fn Misreading.of(file: [u8]) -> Misreading? {
  if file.starts_with([0xff, 0xfe]) or file.starts_with([0xfe, 0xff]) { return :utf_16 }
  if file.starts_with([0xef, 0xbb, 0xbf]) { return :byte_order_mark }
  if not file.has('\n') and file.has('\r') { :cr_endings } else { none }
}

// The distinct keys, in the order of their first appearance, which is the order of insertion.
// If case is ignored, they're kept in lower case, which is how the folds and the tables see them.
pub type Texts {
  pub readonly distinct: Set<List<u8>>,
  pub readonly repeats: Size,
  pub readonly ignore_case: Bool,
  spellings: List<List<u8>>,  // Each key's first line, if case is ignored.
}
  claim are_normalized(@distinct.keys(), @ignore_case)

pub fn Texts.of(lines: [[u8]], ignore_case: Bool = false) -> Texts {
  // No key is lost, and none is made up.
  claim every text: List<u8> {
    result.distinct.has(text) == (any line in lines { key_for(line, ignore_case) == text })
  }

  claim result.distinct.size + result.repeats == lines.size
  claim result.ignore_case == ignore_case

  var distinct = Set<List<u8>>(), spellings = List<List<u8>>()
  for line in lines {
    if not ignore_case {
      distinct.add(line)
    } else if distinct.put(line.lower_ascii()) {
      spellings.push(line)
    }
  }

  Texts { repeats: lines.size - distinct.size, distinct, ignore_case, spellings }
}

spec fn key_for(line: [u8], ignore_case: Bool) -> [u8] {
  if ignore_case { line.lower_ascii() } else { line }
}

// The harm: texts that differ in anything but the case of A to Z are never taken for one key. This
// spells the rule out, and so doesn't rely on what `lower_ascii` does.
pub proof fn only_case_is_ignored(one: [u8], other: [u8]) {
  claim (key_for(one, false) == key_for(other, false)) == (one == other)
  claim (key_for(one, true) == key_for(other, true))
    == (one.size == other.size
      and every at in 0..one.size { is_same_but_for_case(one[at], other[at]) })
}

spec fn is_same_but_for_case(one: u8, other: u8) -> Bool {
  one == other
    or ('A' <= one <= 'Z' and other == one + 32)
    or ('A' <= other <= 'Z' and one == other + 32)
}

// Whether the texts are lowered already, if they need to be. Comparing the bytes of two such texts
// is then the same as comparing them as the programmer's table does.
pub spec fn are_normalized(all: [List<u8>], ignore_case: Bool) -> Bool {
  if ignore_case {
    every text in all { has_no_capitals(text) }
  }
}

spec fn has_no_capitals(text: [u8]) -> Bool {
  every byte in text { not ('A' <= byte <= 'Z') }
}

// The key at this place in `distinct`, as the file first had it.
pub fn Texts.spelling(self, at: Int) -> [u8] {
  if @ignore_case { @spellings[at] } else { @distinct.key_at(at) }
}

// These are in bytes, and the mean is rounded up.
pub data Lengths { shortest: Size, longest: Size, mean: Size }

pub fn Texts.lengths(self) -> Lengths {
  require not @distinct.is_empty()

  var shortest = @distinct.key_at(0).size, longest = 0, total = 0
  for text in @distinct {
    (shortest, longest) = (min(shortest, text.size), max(longest, text.size))
    total += text.size
  }

  Lengths { shortest, longest, mean: total.ceil_div(@distinct.size) }
}

pub data TextMisses { list: List<List<u8>>, source: Source }

// Takes the misses from the programmer's own keys.
pub fn given_misses(stored: Texts, take wanted: Texts) -> TextMisses {
  require wanted.ignore_case == stored.ignore_case

  // No stored key is counted as a miss, and every other key is, in order.
  claim result.list == (old wanted.distinct.keys()).filter(text => not stored.distinct.has(text))
  claim are_absent(result.list, stored.distinct.keys())
  claim are_normalized(result.list, stored.ignore_case)

  Texts { distinct, repeats, .. } = take wanted
  count = distinct.size
  spec all = distinct.keys()
  var list = distinct.into_list()
  prove list == all
  list.retain(text => not stored.distinct.has(text))
  TextMisses { source: :given(repeats, count - list.size), list }
}

const max_sample = 10_000

pub fn made_up_misses(stored: Texts) -> TextMisses {
  require not stored.distinct.is_empty()
  claim are_absent(result.list, stored.distinct.keys()) and not result.list.is_empty()
  claim are_normalized(result.list, stored.ignore_case)

  var list = List<List<u8>>(), at_end = Padder { side: :end }, at_start = Padder { side: :start }
  stride = stored.distinct.size.ceil_div(max_sample)
  for at in 0..stored.distinct.size by stride {
    list.push(at_end.make_absent(stored.distinct.key_at(at), stored))
    list.push(at_start.make_absent(stored.distinct.key_at(at), stored))
  }

  TextMisses { list, source: :with_x }
}

type Side = start | end

// Adds x's on one side. Among keys such as x, xx, xxx and so on, each would have to try all the
// longer ones, so `needed` has how many x's it took for the keys that were met on the way.
type Padder { side: Side, needed: Map<List<u8>, Int> = Map() }

fn Padder.make_absent(edit self, key: [u8], stored: Texts) -> List<u8> {
  claim not stored.distinct.has(result)
  claim if has_no_capitals(key) { has_no_capitals(result) }

  var text = @padded(key, 1), met = List<List<u8>>()
  while stored.distinct.has(text) {
    longer = @padded(text, @needed.get(text) else 1)
    met.push(replace(edit text, longer))
  }

  for shorter in met { @needed[shorter] = text.size - shorter.size }
  text
}

fn Padder.padded(self, text: [u8], count: Int) -> List<u8> {
  padding = "x".repeat(count)
  if @side is :end { concat([text, padding]) } else { concat([padding, text]) }
}
