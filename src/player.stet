// Plays one button, a duration at a time, straight from the bits of its pack (FORMAT.md).

must not panic

import ./bit_stream { Damaged, Order, Reader }

// The order of the number that gives the size of a separately stored button.
pub const separate_size_order = 9

pub type Player { durations: Reader, order: Order }

// Moves past a button that's stored separately, and returns its player.
pub fn read_separate(edit buttons: Reader) -> Player {
  order = buttons.order()
  Player { durations: buttons.sized_section(separate_size_order), order }
}

// Returns the next duration, or none after the last. They alternate, and the first is on.
pub fn Player.next(edit self) -> u32? {
  claim never allocates
  claim terminates

  if @durations.is_empty() { return none }
  u32.of(@durations.number(@order)) else fail Damaged {}
}
