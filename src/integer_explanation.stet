// The part of the report that says why integers cluster.
import unicode
import ./causes { Background }
import ./clusters { Survey }
import ./explanation
import ./hashes { SlotBits }
import ./influence { Influence }
import ./integer_input { IntegerInput }
import ./patterns { Pattern }
import ./trials { Trial }

// With fewer keys than this, their homes could share low bits by chance.
const enough_to_judge = 16

// Draws a row of 64 bits for the keys, and one for each hash.
pub fn input_bits(input: IntegerInput, bits: SlotBits) -> Text {
  sample = influence.sample(input.stored.list)
  ruler = [63, 47, 31, 15].map(high => "{high}" + "{high - 15}".pad_start(14)).join(" ")
  var rows: List<List<Text>> = [
    ["bit", ruler],
    ["your keys", strip(bit => key_symbol(input.pattern, bit)), "weak, yet varying"],
  ]
  for hash in input.family {
    effect = Influence.of(hash, bits, sample)
    wasted = explanation.bit_ranges(effect.weak & input.pattern.varying_bits)
    rows.push(["{hash}", strip(bit => effect_symbol(effect, bit)), wasted])
  }

  """

    INPUT BITS with {(1 << bits).with_commas()} slots, found by flipping each bit of {sample.size.with_noun("key")}
    # moved at least half of them to another slot, ~ moved fewer, and . moved none.
    x varies among your keys. Keys that differ only in weak bits (~ and .) tend to collide.

    {unicode.format_table(rows, [])}
    """
}

fn strip(symbol: fn(u64) -> Char) -> Text {
  var text = ""
  for position in reverse 0..64 {
    text.push_char(symbol(u64(1) << position))
    if position % 16 == 0 and position > 0 { text.push(' ') }
  }

  text
}

fn key_symbol(pattern: Pattern, bit: u64) -> Char {
  if pattern.varying_bits & bit != 0 { return 'x' }
  if pattern.unsigned.lowest & bit != 0 { '1' } else { '0' }
}

fn effect_symbol(effect: Influence, bit: u64) -> Char {
  if effect.dead & bit != 0 { '.' } else if effect.weak & bit != 0 { '~' } else { '#' }
}

pub fn worst_clusters(role: Str, trial: Trial, input: IntegerInput) -> Text {
  keys = input.stored.list
  (hash, bits) = (trial.combination.hash, trial.combination.bits)
  survey = clusters.survey(trial.combination, keys, input.absent.list)
  weak_bits = Influence.of(hash, bits, influence.sample(keys)).weak
  background = Background { key_count: keys.count(), bits, home_count: survey.home_count }
  explanation.clusters_section(
    role,
    trial,
    spread(survey, background, input.pattern),
    survey.worst,
    causes_of: cluster => causes.for_integers(cluster, background, weak_bits),
    show: shown => shown.map(key => input.notation.key_text(key)),
  )
}

// Says how well the keys' homes cover the whole table.
fn spread(survey: Survey, background: Background, pattern: Pattern) -> List<Text> {
  var lines: List<Text> = [explanation.home_count_line(background)]
  stuck = survey.varying_slot_bits.trailing_zeros()
  if pattern.count >= enough_to_judge and 0 < stuck < background.bits {
    aligned = "The keys share their low {pattern.alignment().with_noun("bit")}, and their"
    subject = if pattern.alignment() > 0 { aligned } else { "Their" }
    lines.push("{subject} homes are all a multiple of {1 << stuck} slots apart.")
  }

  lines
}
