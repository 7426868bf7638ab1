// The captured remotes, and the text that they're read from and printed as:
//
//   ; a comment
//   [living room tv]
//   power: 9000 4500 560 560 560 1690 560

must only panic explicitly

import ./contents

// Durations alternate between on and off, and the first is on.
pub data Button { name: Name, durations: List<u32> }
pub data Device { name: Name, buttons: List<Button> }

pub type Name = Text where is_name(it)

pub fn is_name(text: Str) -> Bool {
  claim result == (not text.is_empty() and are_printable(text))

  for c in text.chars {
    if c.is_unsafe_to_print() { return false }
  }

  not text.is_empty()
}

spec fn are_printable(text: [u8]) -> Bool {
  every code in utf8_chars(text) { contents.is_printable(code) }
}

// Whether no two devices share a name, and no two buttons of a device do.
pub spec fn are_named_apart(devices: [Device]) -> Bool {
  devices.all_distinct(device => device.name)
    and every device in devices { device.buttons.all_distinct(button => button.name) }
}

pub type Problem =
  | not_utf8
  | lone_cr
  | comment_after_content
  | lost_line_break
  | unknown_line
  | empty_name
  | unprintable_name(Char)  // the first character that a name can't have
  | bad_duration
  | no_device
  | duplicate_device
  | duplicate_button

pub fn Problem.message(self) -> Text {
  match self {
    :not_utf8 => "the line isn't UTF-8"
    :lone_cr => "a line has to end with LF or CR LF, and not CR alone"
    :comment_after_content => "a comment needs a line of its own"
    :lost_line_break =>
      "a line break may be missing, since this name has a colon and then durations"
    :unknown_line => "expected `[device]` or `button: durations`"
    :empty_name => "a name can't be empty"
    :unprintable_name(c) => "a name can't have the character U+{Int(c).hex(4).upper_ascii()}"
    :bad_duration => "a duration must be a whole number from 0 to 4294967295"
    :no_device => "a button needs a `[device]` line above it"
    :duplicate_device => "there's already a device with this name"
    :duplicate_button => "this device already has a button with this name"
  }
}

pub data BadLine { line_number: Int, problem: Problem }

// Returns the device's lines, as `unpack` prints them.
pub fn Device.lines(self) -> Text {
  var text = "[{@name}]\n"
  for button in @buttons {
    text.add("{button.name}:")
    for duration in button.durations { text.add(" {duration}") }
    text.push('\n')
  }

  text
}

// Collects devices a line at a time, so that the text needn't be held in memory.
pub type Parser {
  devices: List<Device> = [],
  device_names: Set<Text> = Set(),
  button_names: Set<Text> = Set(),  // of the last device
  line_number: Int = 0,
}
  claim are_named_apart(@devices)
  claim every device in @devices { @device_names.has(device.name) }
  claim if @devices.last() is some(device) {
    every button in device.buttons { @button_names.has(button.name) }
  }

pub fn Parser.new() -> Parser { Parser {} }

pub fn Parser.add_line(edit self, line: [u8]) {
  @line_number += 1
  @add(line) catch problem { fail BadLine { line_number: @line_number, problem } }
}

pub fn Parser.finish(take self) -> List<Device> {
  claim are_named_apart(result)

  take @devices
}

fn Parser.add(edit self, bytes: [u8]) {
  line = bytes.trim().utf8() else fail Problem.not_utf8

  // Otherwise a comment would take in the lines after it.
  if line.has('\r') { fail Problem.lone_cr }

  // A comment doesn't begin with #, since that's a button on many keypads.
  if line.is_empty() or line.starts_with(";") { return }
  if has_comment_after_content(line) { fail Problem.comment_after_content }

  if line.strip_prefix("[") is some(rest) and rest.strip_suffix("]") is some(inside) {
    name = parse_name(inside)
    if @device_names.has(name) { fail Problem.duplicate_device }
    @device_names.add(name)
    @button_names = Set()
    @devices.push(Device { name, buttons: [] })
    return
  }

  (label, some(numbers)) = line.cut_last(':') else fail Problem.unknown_line
  if has_durations(label) { fail Problem.lost_line_break }
  name = parse_name(label)
  edit device = @devices.last() else fail Problem.no_device
  if @button_names.has(name) { fail Problem.duplicate_button }
  @button_names.add(name)
  device.buttons.push(Button { name, durations: parse_durations(numbers) })
}

const name_ends = ascii_set(":]")
const blanks = ascii_set(" \t")
const digits = ascii_set("0123456789")

fn has_comment_after_content(line: [u8]) -> Bool {
  line.find_in(name_ends) is some(end) and line[end..].has(';')
}

// Whether a button's name holds an earlier button's colon and two durations. One number isn't
// enough, since `aspect 16:9` and `Input: 1` are names.
fn has_durations(name: [u8]) -> Bool {
  (_, some(rest)) = name.cut(':') else return false
  rest.split(':').any(part => {
    first = part.skip(0, blanks)
    end = part.skip(first, digits)
    second = part.skip(end, blanks)
    first < end < second < part.size and digits.has(part[second])
  })
}

fn parse_name(text: Str) -> Name {
  claim succeeds == is_name(text.trim())

  name = text.trim()
  for c in name.chars {
    if c.is_unsafe_to_print() { fail Problem.unprintable_name(c) }
  }

  Name.of(name) else fail Problem.empty_name
}

fn parse_durations(text: [u8]) -> List<u32> {
  var durations = List<u32>()
  for word in text.words() {
    number = word.parse_digits(10) else fail Problem.bad_duration
    durations.push(u32.of(number) else fail Problem.bad_duration)
  }

  durations
}
