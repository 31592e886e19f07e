// Some of these run the C in a small interpreter, so they need no compiler and can try every size.
import ./folds { Folding }
import ./plain { plain_slot }
import ./tables { Probing }

// A uint64_t, or an unsigned __int128 if it has a high half.
data Value { low: u64, high: u64? = none }

// The operators that the recipes use, from C's loosest to its tightest.
const levels: List<List<Text>> = [["|"], ["^"], ["&"], ["<<", ">>"], ["+"], ["*"]]

type Machine { variables: Map<Text, Value>, rest: Text = "" }

fn Machine.accept(edit self, token: Str) -> Bool {
  after = @rest.trim_start().strip_prefix(token) else return false
  @rest = copy after
  true
}

fn Machine.word(edit self) -> Text {
  text = @rest.trim_start()
  end = text.bytes.find_where(byte => not byte.is_letter() and not byte.is_digit()) else text.size
  word = copy text[..end]
  @rest = copy text[end..]
  word
}

fn Machine.run(edit self, statement: Str) {
  @rest = copy statement
  is_wide = @accept("unsigned __int128")
  is_declared = is_wide or @accept("uint64_t")
  name = @word()
  expect is_declared != @variables.has(name) and @accept("=")
  value = @expression(0)
  expect @rest == ";" and is_wide == (value.high is not none)
  @variables[name] = value
}

fn Machine.expression(edit self, level: Int) -> Value {
  if level == levels.size { return @operand() }
  var value = @expression(level + 1)
  while levels[level].first_where(operator => @rest.trim_start().starts_with(operator))
      is some(op) {
    _ = @accept(op)
    value = apply(op, value, @expression(level + 1))
  }

  value
}

fn Machine.operand(edit self) -> Value {
  if @accept("(uint64_t)") { return Value { low: @operand().low } }
  if @accept("(unsigned __int128)") { return Value { low: @operand().low, high: 0 } }
  if @accept("(") {
    inside = @expression(0)
    expect @accept(")")
    return inside
  }

  word = @word()
  if word.strip_prefix("0x") is some(digits) {
    return Value {
      low: digits.trim_suffix("u").parse_digits_u64(16) else panic("{word} isn't hex"),
    }
  }

  if word.to_u64() is some(number) { return Value { low: number } }
  value = copy @variables[word]
  if @accept("++") { @variables[word].low += 1 }
  value
}

// It panics on a shift that C leaves undefined, and on wide arithmetic that it doesn't know.
fn apply(operator: Str, a: Value, b: Value) -> Value {
  match (operator, a.high, b.high) {
    ("|", none, none) => Value { low: a.low | b.low }
    ("^", none, none) => Value { low: a.low ^ b.low }
    ("&", none, none) => Value { low: a.low & b.low }
    ("+", none, none) => Value { low: a.low +% b.low }
    ("*", none, none) => Value { low: a.low *% b.low }
    ("<<", none, none) if b.low < 64 => Value { low: a.low <<% Int(b.low) }
    (">>", none, none) if b.low < 64 => Value { low: a.low >> Int(b.low) }
    ("*", some(0), none) => Value { low: a.low *% b.low, high: a.low.mul_high(b.low) }
    (">>", some(high), none) if b.low == 64 => Value { low: high, high: 0 }
    ("^", some(one), some(other)) => Value { low: a.low ^ b.low, high: one ^ other }
    else => panic("can't work out {a} {operator} {b}")
  }
}

test "a combination as C" {
  expect c_lines(Combination { hash: :shift(6), probing: :quadratic, bits: 12 }) == [
    "uint64_t slot = (key >> 6) & 0xfffu;",
    "uint64_t step = 1;",
    "while (holds_another_key(slot)) slot = (slot + step++) & 0xfffu;",
  ]
}

test "the C looks at the plain table's slots, in a table of any size" (
  hash: Hash,
  probing: Probing,
  number: u64,
) {
  set_time_limit(120s)
  for bits in 1..=32 {
    combination = Combination { hash, probing, bits }
    lines = c_lines(combination)
    next_slot = lines[lines.size - 1].strip_prefix("while (holds_another_key(slot)) ")
      else panic("it ends with the loop")

    // A generated number is often small, so this spreads it over all 64 bits.
    key = (number +% u64(bits)) *% 0x2545_f491_4f6c_dd1d
    var machine = Machine { variables: Map.of_pairs([("key", Value { low: key })]) }
    for line in lines[..lines.size - 1] { machine.run(line) }
    for attempt in 0..5 {
      expect machine.variables["slot"].low == plain_slot(combination, key, attempt)
      machine.run(next_slot)
    }
  }
}

test "the C for a text folds it, and goes on as for an integer" (hash: Hash, probing: Probing) {
  bare = Combination { hash, probing, bits: 12 }
  lines = c_lines(Combination { ..bare, folding: Folding { fold: :times_31, mean_length: 5 } })
  expect lines[0] == "uint64_t key = 0;"
  expect lines[1] == "for (size_t i = 0; i < length; i++) key = key * 31 + text[i];"
  expect lines[2..] == c_lines(bare)
}

test "the C that ignores case lowers each byte, and says that the comparison must too" {
  bare = Combination { hash: :murmur, probing: :double, bits: 12 }
  folding = Folding { fold: :times_31, mean_length: 5, ignore_case: true }
  lines = c_lines(Combination { ..bare, folding })
  expect lines[..3].join("\n") == """
    /* This reads A to Z (65 to 90) as a to z, and so must holds_another_key. */
    uint64_t key = 0;
    for (size_t i = 0; i < length; i++) key = key * 31 + (text[i] + 32u * (text[i] - 65u < 26));
    """
  expect lines[3..] == c_lines(bare)
}
