// Finds devices and buttons in a pack (FORMAT.md), without copying any of it. This, player and
// bit_stream are all that a controller needs.

part proofs/pack_reader

must not panic

import crc
import ./bit_stream { Damaged, Number, Reader, Table, Width }
import ./contents { StoredButton, StoredDevice, StoredPack }
import ./player { Player }
import ./spelling

pub const magic: [u8; 4] = ['I', 'R', 'P', 1]
const checksum_size = 4

pub data NotAPack {}
pub type Missing = device | button

// Each name in the two lists ends with a line feed.
pub type Pack {
  pub readonly device_names: Str,
  pub readonly button_names: Str,
  name_width: Width,
  devices: Table,
}

pub fn open(bytes: [u8]) -> Pack {
  claim never panics
  claim never allocates

  // Bytes with another version or a wrong checksum are refused.
  claim if succeeds { contents.is_sealed(bytes, []) }

  claim every stored: StoredPack {
    if stored.is_in(bytes) { succeeds and result.holds(stored) }
  }

  if not bytes.starts_with(magic) { fail NotAPack {} }
  end = bytes.size - checksum_size
  if end < magic.size or bytes.load_le32(end) != crc.crc32(0, bytes[..end]) { fail Damaged {} }

  var stream = Reader.new(bytes[magic.size..end])
  device_names = read_names(edit stream)
  button_names = read_names(edit stream)
  name_width = stream.width()
  Pack { device_names, button_names, name_width, devices: stream.table() }
}

fn read_names(edit stream: Reader) -> Str {
  claim every written: List<u8> {
    if contents.are_names(written)
        and (old stream).is_aligned()
        and (old stream).is_at(spelling.bytes_bits(written)) {
      succeeds
        and result == written
        and stream.is_aligned()
        and old stream.rest() == spelling.bytes_bits(written) + stream.rest()
    }
  }

  names = stream.byte_string().utf8() else fail Damaged {}
  for c in names.chars {
    if c != '\n' and c.is_unsafe_to_print() { fail Damaged {} }
  }

  names
}

pub spec fn name_list(names: [u8]) -> List<List<u8>> {
  parts = names.parts('\n')
  parts[..parts.size - 1]
}

// This isn't `lines`, which would drop a byte order mark that begins the first name.
pub fn split_names(names: Str) -> List<Str> {
  claim result == name_list(names)

  var found = names.split('\n').list()
  _ = found.pop()
  found
}

fn find_name(names: Str, wanted: Str) -> Number? {
  claim result == name_list(names).find(wanted.bytes)

  var rest = names.bytes, index: Number = 0
  while rest.find('\n') is some(end) {
    invariant name_list(names)[index..] == name_list(rest)
    invariant not name_list(names)[..index].has(wanted.bytes)

    if rest[..end] == wanted.bytes { return index }
    rest = rest[end + 1..]
    index = try Number.of(index + 1)
  }

  none
}

// Goes through a list of names, for those that are the wanted one in any capitals.
type Matches { names: Str, wanted: Str, rest: [u8], index: Number }
  claim @index <= name_list(@names).size and name_list(@names)[@index..] == name_list(@rest)

fn Matches.new(names: Str, wanted: Str) -> Matches {
  Matches { names, wanted, rest: names.bytes, index: 0 }
}

// Returns the next one's index in the list.
fn Matches.next(edit self) -> Number? {
  claim @names == old @names and @wanted == old @wanted
  claim if result is some(index) {
    old @index <= index and @index == index + 1 and is_match(@names, index, @wanted)
  }

  claim every skipped in old @index..(result else name_list(@names).size) {
    not is_match(@names, skipped, @wanted)
  }

  while @rest.find('\n') is some(end) {
    (name, index) = (@rest[..end], @index)
    @index = try Number.of(index + 1)
    @rest = @rest[end + 1..]
    if name.equals_no_case_ascii(@wanted) { return index }
  }

  none
}

// Two names may differ only in case, so the exact one comes first, and then the first that matches.
fn Pack.device_index(self, name: Str) -> Number? {
  claim if name_list(@device_names).find(name.bytes) is some(exact) { result == exact }
  claim match result {
    some(index) => is_match(@device_names, index, name)
    none => every other in name_list(@device_names) { not differ_only_in_case(other, name) }
  }

  var matches = Matches(@device_names, name)
  find_name(@device_names, name) else matches.next()
}

pub fn Pack.find_device(self, name: Str) -> Buttons {
  from self
  claim if succeeds {
    @device_index(name) is some(index)
      and is_match(@device_names, index, name)
      and identical(@device_if_sound(index), result)
  }

  // It's only said to be missing if no name matches.
  claim if fails Missing(_) {
    every other in name_list(@device_names) { not differ_only_in_case(other, name) }
  }

  @device(@device_index(name) else fail Missing.device)
}

pub fn Pack.find_button(self, device_name: Str, button_name: Str) -> Player {
  from self
  claim never panics
  claim never allocates
  claim terminates
  claim if @player_of(device_name, button_name) is some(found) {
    succeeds and identical(result, found)
  }

  // What's found is a button of the device that was named, and its name is the one that was typed.
  claim if succeeds {
    any index in 0..name_list(@button_names).size {
      is_match(@button_names, index, button_name)
        and identical(@find_device(device_name).player_of(index), result)
    }
  }

  // Neither is said to be missing if there's a match for it.
  claim if fails Missing.device {
    every other in name_list(@device_names) { not differ_only_in_case(other, device_name) }
  }

  claim if fails Missing.button {
    every index in 0..name_list(@button_names).size {
      if is_match(@button_names, index, button_name) {
        @find_device(device_name).player_of(index) is none
      }
    }
  }

  buttons = @find_device(device_name)
  if find_name(@button_names, button_name) is some(exact) and buttons.find(exact) is some(entry) {
    return entry.player
  }

  // All the devices share the list of names, so this one may have any of the matches, in any order.
  // Trying each in turn needs no buffer.
  var matches = Matches(@button_names, button_name), first: Entry? = none
  while matches.next() is some(index) {
    decreases name_list(@button_names).size - matches.index
    invariant match first {
      some(entry) => is_match(@button_names, entry.name_index, button_name)
        and identical(buttons.player_of(entry.name_index), entry.player)
      none => every tried in 0..matches.index {
        if is_match(@button_names, tried, button_name) { buttons.player_of(tried) is none }
      }
    }

    if buttons.find(index, stop_at: first?.name_index) is some(earlier) { first = earlier }
  }

  first?.player else fail Missing.button
}

pub fn Pack.device(self, index: Number) -> Buttons {
  claim every stored: StoredDevice {
    if @has_device(index, stored) { succeeds and result.is_at(Visit { stored, at: 0 }) }
  }

  var stream = @devices.get(index)
  descriptions = stream.table()
  choice_width = stream.width()
  Buttons { stream, descriptions, choice_width, name_width: @name_width }
}

// The buttons of one device that haven't been visited yet.
pub type Buttons {
  stream: Reader,
  descriptions: Table,
  choice_width: Width,
  name_width: Width,
  next_name_index: Size = 0,
}

pub data Entry { name_index: Number, player: Player }

// Takes the same few steps for any button, since it skips the durations.
pub fn Buttons.next(edit self) -> Entry? {
  claim if succeeds and result is not none { @stream.remaining() < old @stream.remaining() }
  claim every visit: Visit {
    if (old self).is_at(visit) {
      succeeds and match visit.stored.buttons.get(visit.at) {
        some(button) => result is some(entry)
          and entry.name_index == button.name_index
          and entry.player.plays(button.durations)
          and @is_at(Visit { ..visit, at: visit.at + 1 })
        none => result is none
      }
    }
  }

  prove every visit: Visit {
    if @is_at(visit) { @is_before_button(visit) }
  } by {
    button_comes_next(self, visit)
  }

  if @stream.is_empty() { return none }

  given_index = if @stream.flag() { @next_name_index } else { @stream.field(@name_width) }
  name_index = Number.of(given_index) else fail Damaged {}
  @next_name_index = name_index + 1

  choice = @stream.field(@choice_width)
  Entry { name_index, player: @read_record(choice) }
}

// Returns the first button that has this name, unless one that has the name `stop_at` comes sooner.
fn Buttons.find(self, name_index: Number, stop_at: Number? = none) -> Entry? {
  claim if succeeds and result is some(entry) {
    entry.name_index == name_index and identical(@player_of(name_index), entry.player)
  }

  // Damage after either button does no harm, and a button is only missed if there's one to stop at.
  claim if fails { @player_of(name_index) is none and not @has(stop_at) }
  claim if succeeds and result is none { @player_of(name_index) is none or @has(stop_at) }

  var rest = self
  while rest.next() is some(entry) {
    decreases rest.stream.remaining()
    invariant identical(rest.player_of(name_index), @player_of(name_index))
    invariant rest.has(stop_at) == @has(stop_at)

    if entry.name_index == name_index { return entry }
    if entry.name_index == stop_at { return none }
  }

  none
}

fn Buttons.read_record(edit self, choice: Number) -> Player {
  claim identical(self, Buttons { ..old self, stream: @stream })
    and @stream.remaining() <= old @stream.remaining()
  claim every stored: spelling.Sections {
    every button: StoredButton {
      if @descriptions.holds(stored.list)
          and button.choice == choice
          and button.is_recorded(stored)
          and (old @stream).is_at(button.record) {
        succeeds
          and result.plays(button.durations)
          and old @stream.rest() == button.record + @stream.rest()
      }
    }
  }

  if choice == @descriptions.size() {
    player.read_separate(edit @stream)
  } else {
    player.read_described(@descriptions.get(choice), edit @stream)
  }
}

// ## What a search by name should find

// Whether each byte is the same in both, or is a letter from A to Z in one and its small letter in
// the other.
spec fn differ_only_in_case(name: [u8], typed: [u8]) -> Bool {
  name.size == typed.size and every i, byte in name {
    byte == typed[i]
      or ('A' <= byte <= 'Z' and Int(typed[i]) == Int(byte) + 32)
      or ('a' <= byte <= 'z' and Int(typed[i]) == Int(byte) - 32)
  }
}

spec fn is_match(names: [u8], index: Int, typed: [u8]) -> Bool {
  name_list(names).get(index) is some(name) and differ_only_in_case(name, typed)
}

// The player of the first button with exactly this name, in the first device with exactly this one.
pub spec fn Pack.player_of(self, device_name: Str, button_name: Str) -> Player? {
  buttons =
    try @device_if_sound(try Number.of(try name_list(@device_names).find(device_name.bytes)))
  buttons.player_of(try name_list(@button_names).find(button_name.bytes))
}

pub spec fn Buttons.player_of(self, name_index: Int) -> Player? {
  decreases @stream.remaining()

  (entry, rest) = try @split_first()
  if entry.name_index == name_index { entry.player } else { rest.player_of(name_index) }
}

spec fn Buttons.has(self, name_index: Number?) -> Bool {
  name_index is some(index) and @player_of(index) is not none
}

// A proof can't call `device` or `next` themselves, since they fail or edit.
pub fn Pack.device_if_sound(self, index: Number) -> Buttons? {
  @device(index) catch _ { none }
}

pub fn Buttons.split_first(self) -> (Entry, Buttons)? {
  var rest = self
  entry = try (rest.next() catch _ { none })
  (entry, rest)
}
