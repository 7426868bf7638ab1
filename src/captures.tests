fn parse(text: [u8]) -> List<Device> {
  var parser = Parser.new()
  for line in text.lines() { parser.add_line(line) }
  parser.finish()
}

test "devices and buttons are read in order" {
  text = "; bought in May\n[ living room ]\n\nvolume up : 9000\t4500  560\n#: 0 4294967295\n[fan]"
  buttons: List<Button> = [
    Button { name: "volume up", durations: [9000, 4500, 560] },
    Button { name: "#", durations: [0, 4294967295] },
  ]

  expect parse(text)
    == [Device { name: "living room", buttons }, Device { name: "fan", buttons: [] }]
}

test "a name may have colons and brackets, and a button may be empty" {
  expect parse("[a]: b]\n16:9: 1\n[x]:") == [
    Device {
      name: "a]: b",
      buttons: [Button { name: "16:9", durations: [1] }, Button { name: "[x]", durations: [] }],
    },
  ]
}

test "two devices may have a button with the same name" {
  expect parse("[a]\non: 1\n[b]\non: 2").size == 2
}

test "a duration that isn't a whole 32-bit number is refused" {
  word = each("-1", "+1", "1.5", "1,2", "x", "4294967296", "99999999999999999999999")
  expect parse("[a]\nb: 1 {word}") fails BadLine { line_number: 2, problem: :bad_duration }
}

test "each mistake is reported with its line" {
  expect parse([0xff]) fails BadLine { line_number: 1, problem: :not_utf8 }
  expect parse("[a]\n\nb 1 2") fails BadLine { line_number: 3, problem: :unknown_line }
  expect parse("[ ]") fails BadLine { line_number: 1, problem: :empty_name }
  expect parse("[a]\nb\tc: 1") fails BadLine { line_number: 2, problem: :unprintable_name('\t') }
  expect parse("b: 1") fails BadLine { line_number: 1, problem: :no_device }
  expect parse("[a]\n[b]\n[a]") fails BadLine { line_number: 3, problem: :duplicate_device }
  expect parse("[a]\nb: 1\nb: 1") fails BadLine { line_number: 3, problem: :duplicate_button }
}

test "every character is either allowed in a name, or reported by its number alone" {
  for code in 0..=0x10ffff {
    c = Char.of(u32(code)) else continue
    if not c.is_unsafe_to_print() {
      expect parse_name("a{c}b") == "a{c}b"
      continue
    }

    expect parse_name("é{c}b\u{202e}") fails Problem.unprintable_name(c)
    (words, some(hex)) = Problem.unprintable_name(c).message().cut('+') else panic("no number")
    expect words == "a name can't have the character U"
    expect hex.parse_digits(16) == u64(code)
    expect hex.size >= 4 and hex == hex.upper_ascii()
  }
}

test "a comment can't hide the rest of a file whose lines end with CR alone" {
  expect parse("; from the attic\r[tv]\rpower: 1 2 3\r") fails BadLine {
    line_number: 1,
    problem: :lone_cr,
  }
}

type Line = comment | blank | device | button
type Ending = lf | cr_lf | cr

test "however the lines end, every button is read or the text is refused" (
  lines: List<(Line, Ending)>,
) {
  var text = "[first]\n"
  for i, (line, ending) in lines {
    text.add(match line {
      :comment => "; note {i}"
      :blank => ""
      :device => "[d{i}]"
      :button => "b{i}: {i}"
    })

    text.add(match ending {
      :lf => "\n"
      :cr_lf => "\r\n"
      :cr => "\r"
    })
  }

  devices = parse(text) catch _ {
    expect lines.any(((_, ending)) => ending is :cr)
    return
  }

  expect devices.size == 1 + lines.count(((line, _)) => line is :device)
  expect devices.sum(device => device.buttons.size) == lines.count(((line, _)) => line is :button)
}

// Text that could be mistaken for the captures' syntax.
const scraps = [";", ":", "[", "]", " ", "\t", "1", "a"]

type Scrap = Int where 0 <= it < scraps.size

fn text_of(drawn: [Scrap]) -> Text { drawn.map(scrap => scraps[scrap]).join("") }

fn button_line(name: [Scrap], durations: [u32], space: Str) -> Text {
  "b{text_of(name)}:" + durations.map(duration => "{space}{duration}").join("")
}

test "a comment after a line's content is refused, whatever it says" (
  name: List<Scrap>,
  durations: List<u32>,
  comment: List<Scrap>,
) {
  content = each("[{text_of(name)}]", button_line(name, durations, " "))
  line = "{content}{each("", " ", "\t")};{text_of(comment)}{each("", "]", ":", ": 2")}"
  expect parse("[tv]\n{line}") fails BadLine { line_number: 2, .. }
}

test "a button with two durations or more is refused if its line runs into another button's" (
  names: (List<Scrap>, List<Scrap>),
  durations: (List<u32>, List<u32>),
) {
  space = each(" ", "\t", "  ")
  first = button_line(names.0, durations.0 + [9000, 4500], space)
  line = first + each("", " ") + button_line(names.1, durations.1, space)
  expect parse("[tv]\n{line}") fails BadLine { line_number: 2, .. }
}

test "a CR in the middle of a line is reported before a comment or a lost line break" {
  line = each("[amp] ; rack\rb: 2", "a: 1 2\rb: 3 4")
  expect parse("[tv]\n{line}") fails BadLine { line_number: 2, problem: :lone_cr }
}

// Spells each run of blanks as a space, and each run of digits as a 1.
fn runs_of(text: Str) -> Text {
  var runs = text.replace("\t", " ")
  while runs.contains("  ") or runs.contains("11") {
    runs = runs.replace("  ", " ").replace("11", "1")
  }

  runs
}

test "no other line is refused for a comment or a lost line break" {
  for size in 0..=6 {
    for number in 0..scraps.size.pow(size) {
      name = text_of(List.filled_by(size, i => Scrap(number / scraps.size.pow(i) % scraps.size)))
      marks = name.chars.filter(c => c is ';' | ':' | ']').map(c => "{c}").join("")
      expected: Problem? = if marks.contains(":;") or marks.contains("];") {
        :comment_after_content
      } else if runs_of(name).contains(":1 1") or runs_of(name).contains(": 1 1") {
        :lost_line_break
      } else if name.has('\t') {
        :unprintable_name('\t')
      } else {
        none
      }

      expect problem_of("b{name}b: 1 2") == expected
      expect problem_of("[b{name}b]") != Problem.lost_line_break
    }
  }
}

fn problem_of(line: Str) -> Problem? {
  _ = parse("[tv]\n{line}") catch bad { return bad.problem }
  none
}
