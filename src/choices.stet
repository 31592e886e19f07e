// The hashes, probing orders and sizes that the programmer asked for.
import ./folds { HashName }
import ./hashes { Hash, SlotBits }
import ./reading { BadInput }
import ./tables { Probing }
import ./trials

pub type Slots = Int
  where 2 <= it <= 1 << 32 and it.is_power_of_two(), "has to be a power of two from 2 to 4294967296"

// An empty list asks for the usual ones.
pub data Choices { hashes: List<HashName>, orders: List<Probing>, slots: List<Slots> }

// The keys share this many low bits.
pub fn Choices.integer_family(self, alignment: Int) -> List<Hash> {
  chosen_or_all(@hashes.map(name => name.hash), hashes.family(alignment))
}

pub fn Choices.text_family(self) -> List<HashName> { chosen_or_all(@hashes, folds.family()) }

pub fn Choices.probing_orders(self) -> List<Probing> { chosen_or_all(@orders, Probing.all) }

fn chosen_or_all<T: Key + Copy>(chosen: [T], all: [T]) -> List<T> {
  Set.of(if chosen.is_empty() { all } else { chosen }).into_list()
}

pub fn Choices.sizes(self, key_count: Size) -> List<SlotBits> {
  if @slots.min() is some(least) and least <= key_count {
    fail BadInput {
      message: "--slots {least} is too small: {key_count} keys need a slot each and one to spare",
    }
  }

  if not @slots.is_empty() {
    return Set.of(@slots).into_list().sorted().map(slots => SlotBits(slots.trailing_zeros()))
  }

  sizes = trials.usual_sizes(key_count)
  if sizes.is_empty() {
    fail BadInput { message: "there are too many keys for 2^32 slots" }
  }

  sizes
}
