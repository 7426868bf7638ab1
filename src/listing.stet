// Prints what a pack holds, a piece at a time, so that no button is ever held whole.

import io
import ./bit_stream { Damaged }
import ./pack_reader { Entry, Pack, split_names }
import ./player { Player }

const piece_size = 4096

// Prints a line that has the label, if there is one, and then the durations.
pub fn durations(take playing: Player, label: Str, add: fn([u8]) fails io.Error) {
  var piece: Text = label, is_first = label.is_empty()
  while playing.next() is some(duration) {
    if not is_first { piece.push(' ') }
    is_first = false
    piece.add_int(duration)
    if piece.size >= piece_size {
      add(piece)
      piece.clear()
    }
  }

  piece.push('\n')
  add(piece)
}

// Prints the names of the device's buttons, or of the devices if none is given.
pub fn names(pack: Pack, device: Text?, add: fn([u8]) fails io.Error) {
  device_name = device else return add(pack.device_names)
  button_names = split_names(pack.button_names)
  var buttons = pack.find_device(device_name)
  while buttons.next() is some(entry) { add("{name_of(entry, button_names)}\n") }
}

// Prints the captures in the format that they're read from.
pub fn everything(pack: Pack, add: fn([u8]) fails io.Error) {
  button_names = split_names(pack.button_names)
  for index, device_name in split_names(pack.device_names) {
    add("[{device_name}]\n")
    var buttons = pack.device(index)
    while buttons.next() is some(entry) {
      durations(entry.player, "{name_of(entry, button_names)}:", add)
    }
  }
}

fn name_of(entry: Entry, button_names: [Str]) -> Str {
  button_names.get(entry.name_index) else fail Damaged {}
}
