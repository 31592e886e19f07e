// A run on integer keys, from their files to the trials.
import cores
import ./choices { Choices }
import ./hashes { Hash }
import ./keys { Keys, Notation, Radix }
import ./misses { Misses }
import ./model
import ./odd_keys { OddKeys }
import ./patterns { Pattern }
import ./reading { Files, InputFile }
import ./trials { Trial }

pub type IntegerInput {
  pub readonly stored: Keys,
  pub readonly pattern: Pattern,
  pub readonly notation: Notation,
  pub readonly odd: OddKeys?,
  pub readonly absent: Misses,
  pub readonly family: List<Hash>,
}
  claim model.are_absent(@absent.list.keys, @stored.list.keys)

pub fn try_all(files: Files, radix: Radix, choices: Choices) -> (IntegerInput, List<Trial>) {
  input = IntegerInput.read(files, radix, choices)
  sizes = choices.sizes(input.stored.list.count())
  wanted = trials.combinations(sizes, input.family, choices.probing_orders())
  all = trials.run_all(wanted, input.stored.list, input.absent.list, cores.count())
  (input, all)
}

fn IntegerInput.read(files: Files, radix: Radix, choices: Choices) -> IntegerInput {
  claim if succeeds { result.absent.list.count() > 0 }

  (stored, notation) = files.keys.read_integers(radix)
  pattern = Pattern.of(stored.list)
  odd = odd_keys.find(stored.list)

  // Only the made-up misses and the shift leave out the odd keys, so the copy is soon dropped.
  without_odd = odd.map(found => odd_keys.leave_out(stored.list, found))
  regular = without_odd else stored.list
  regular_pattern = if odd is none { pattern } else { Pattern.of(regular) }
  absent = match files.misses {
    some(file) => read_misses(file, radix, stored)
    none => misses.made_up(stored, regular, regular_pattern)
  }

  family = choices.integer_family(regular_pattern.alignment())
  IntegerInput { stored, pattern, notation, odd, absent, family }
}

fn read_misses(file: InputFile, radix: Radix, stored: Keys) -> Misses {
  claim if succeeds { model.are_absent(result.list.keys, stored.list.keys) }
  claim if succeeds { result.list.count() > 0 }

  (wanted, _) = file.read_integers(radix)
  absent = misses.given(stored, wanted)
  if absent.list.count() == 0 { fail file.no_misses() }
  absent
}
