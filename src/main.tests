// These tests run the real main on a simulated machine. This file has the helpers and the round
// trips, and command_tests/ has a file for each other subject.

import server/scenarios {
  CommandResult, check_all_or_nothing, check_concurrent, read_file, read_file_bytes, run_command,
  write_file,
}

pub const remotes = "[tv]\npower: 9000 4500 560\nvolume up: 1 2\n-:\n[empty]\n[fan]\npower: 7\n"
const lamp = "[lamp]\non: 5 6 7\n"
pub const no_buttons = "the captures have no buttons"

// Runs a test's commands on a machine that has the captures in `in`, and their pack in `out`.
pub fn with_tool(scene: fn()) {
  scenarios.run(main, autostart: false, files: [("in", remotes), ("other", lamp)], () => {
    expect run_command("pack in -o out").exit_code == 0
    scene()
  })
}

pub fn saved_pack() -> List<u8> { read_file_bytes("out") else panic("with_tool saves it") }

pub fn refusal(exit_code: u8, message: Str) -> CommandResult {
  CommandResult { exit_code, stderr: "irpack: {message}\n" }
}

pub fn cleaning_result(stdout: Str, moved: Int, total: Int, farthest: Int) -> CommandResult {
  CommandResult {
    stdout,
    stderr: "moved {moved} of {total} durations, by at most {farthest} ticks\n",
  }
}

// Returns what `explain` prints for the captures.
pub fn explained(text: Str) -> Text { run_command("explain -", input: text).stdout }

// Returns what `pack` prints for the captures, after checking that they come back.
pub fn pack_summary(text: Str) -> Text {
  summary = run_command("pack - -o out", input: text).stdout
  expect run_command("unpack out") == CommandResult { stdout: text }
  summary
}

test "what was packed can be played, listed and unpacked" with scenarios {
  with_tool(() => {
    expect run_command("play out tv power") == CommandResult { stdout: "9000 4500 560\n" }
    expect run_command("play out fan power") == CommandResult { stdout: "7\n" }
    expect run_command("play out tv -") == CommandResult { stdout: "\n" }
    expect run_command("list out") == CommandResult { stdout: "tv\nempty\nfan\n" }
    expect run_command("list out tv") == CommandResult { stdout: "power\nvolume up\n-\n" }
    expect run_command("unpack out") == CommandResult { stdout: remotes }
  })
}

test "captures may come from standard input, and the summary gives the pack's size" with scenarios {
  with_tool(() => {
    packed = run_command("pack - -o out", input: "[a]\r\nb: 1 2 3")
    size = saved_pack().size
    expect packed == CommandResult { stdout: "packed 1 button of 1 device in {size} bytes\n" }
    expect run_command("unpack out") == CommandResult { stdout: "[a]\nb: 1 2 3\n" }
  })
}

test "a button that's longer than a piece of output is printed whole" with scenarios {
  with_tool(() => {
    text = "[a]\nb:{" 1234".repeat(2000)}\n"
    expect run_command("pack - -o out", input: text).exit_code == 0
    expect run_command("unpack out") == CommandResult { stdout: text }
  })
}

// Each of these could be mistaken for a part of the captures' syntax, or for spacing.
const odd_names = ["a", "a b", "[a]", "a]", "a: 1", ":", "#", "-1", "a;", "\u{a0}", "\u{feff}", "é"]

type OddName = Int where 0 <= it < odd_names.size
type Buttons = List<(OddName, List<u32>)> where it.size <= 4
type Remotes = List<(OddName, Buttons)> where it.size <= 3

// The proofs begin with the parsed captures and end with the player, so this covers the text.
test "any captures come back as they were written, or are refused for having no buttons" (
  drawn: Remotes,
) with scenarios {
  var text = "", played = List<(Text, Text)>()
  for device, buttons in Map.of_pairs(drawn) {
    text.add("[{odd_names[device]}]\n")
    for button, durations in Map.of_pairs(buttons) {
      spelled = durations.map(duration => " {duration}").join("")
      text.add("{odd_names[button]}:{spelled}\n")
      played.push(("'{odd_names[device]}' '{odd_names[button]}'", "{spelled.trim()}\n"))
    }
  }

  with_tool(() => {
    if played.is_empty() {
      expect run_command("pack - -o out", input: text) == refusal(1, no_buttons)
      expect run_command("unpack out") == CommandResult { stdout: remotes }
      expect explained(text) == text
      return
    }

    expect pack_summary(text).starts_with("packed {played.size} ")
    for (names, stdout) in played {
      expect run_command("play out -- {names}") == CommandResult { stdout }
    }
  })
}

test "each failure has its message and exit code" with scenarios {
  with_tool(() => {
    expect run_command("play out radio power") == refusal(1, "there's no device with that name")
    expect run_command("list out radio") == refusal(1, "there's no device with that name")
    expect run_command("play out tv mute") == refusal(1, "there's no button with that name")
    expect run_command("unpack in") == refusal(1, "this file isn't a pack")
    expect run_command("unpack x") == refusal(2, "\"x\": no such file or folder")
    expect run_command("pack in").exit_code == 2

    write_file("cut", saved_pack()[..20])
    expect run_command("play cut tv power") == refusal(1, "the pack is damaged")
    write_file("broken", "IRP\u{1} with a wrong checksum")
    expect run_command("unpack broken") == refusal(1, "the pack is damaged")
  })
}

test "a name may begin with a byte order mark, as where two files were joined" with scenarios {
  with_tool(() => {
    name = each("\u{feff}a", "\u{feff}")
    text = "[{name}]\n{name}: 1\na: 2\n"
    expect pack_summary(text).starts_with("packed 2 buttons")
    expect run_command("list out {name}") == CommandResult { stdout: "{name}\na\n" }
    expect run_command("play out {name} {name}") == CommandResult { stdout: "1\n" }
    expect run_command("play out {name} a") == CommandResult { stdout: "2\n" }
  })
}

const house = """
  [Living Room TV]
  POWER: 9000 4500 560 560 560 1690 560
  Volume Up: 9000 4500 560 1690 560 560 560
  HDMI 1: 9000 4500 560 1690 560 1690 560
  [amp]
  power: 2400 600 1200 600 600
  Écran: 2400 600 600 600 1200
  Input [A]: 2400 600 1200 600 1200

  """

test "a device is found whatever its capitals, and names are printed as captured" with scenarios {
  with_tool(() => {
    expect pack_summary(house) == "packed 6 buttons of 2 devices in 122 bytes\n"
    expect run_command("list out") == CommandResult { stdout: "Living Room TV\namp\n" }
    expect run_command("list out 'LIVING ROOM tv'")
      == CommandResult { stdout: "POWER\nVolume Up\nHDMI 1\n" }
    expect run_command("play out AMP power") == CommandResult { stdout: "2400 600 1200 600 600\n" }
    expect run_command("list out '{each("", "living room", "livingroomtv", "AMP ", "AMPS")}'")
      == refusal(1, "there's no device with that name")
  })
}

test "of devices that differ only in case, the exact one is found, or the first" with scenarios {
  with_tool(() => {
    _ = pack_summary("[Tv]\npower: 1\n[TV]\npower: 2\nmute: 3\n")
    expect run_command("play out TV power") == CommandResult { stdout: "2\n" }
    expect run_command("list out TV") == CommandResult { stdout: "power\nmute\n" }

    first = each("Tv", "tv")
    expect run_command("play out {first} power") == CommandResult { stdout: "1\n" }
    expect run_command("list out {first}") == CommandResult { stdout: "power\n" }
    expect run_command("play out {first} mute") == refusal(1, "there's no button with that name")
  })
}

test "a button is found whatever the case of A to Z, in the device that's named" with scenarios {
  with_tool(() => {
    _ = pack_summary(house)
    expect run_command("play out 'living room tv' 'VOLUME UP'")
      == CommandResult { stdout: "9000 4500 560 1690 560 560 560\n" }
    expect run_command("play out 'Living Room TV' power")
      == CommandResult { stdout: "9000 4500 560 560 560 1690 560\n" }
    expect run_command("play out amp POWER") == CommandResult { stdout: "2400 600 1200 600 600\n" }
    expect run_command("play out AMP ÉCRAN") == CommandResult { stdout: "2400 600 600 600 1200\n" }

    missing = each("amp écran", `Amp 'input {a}'`, "AMP 'volume up'", "amp POWE", "amp ''")
    expect run_command("play out {missing}") == refusal(1, "there's no button with that name")
  })
}

test "of buttons that differ only in case, the exact one is found, or the first" with scenarios {
  with_tool(() => {
    _ = pack_summary("[tv]\nOff: 1\nOFF: 2\n[fan]\nOFF: 3\nOff: 4\noff: 5\n")
    (names, played) = each(
      ("tv Off", 1),
      ("tv OFF", 2),
      ("tv off", 1),
      ("FAN Off", 4),
      ("fan off", 5),
      ("fan oFF", 3),
    )
    expect run_command("play out {names}") == CommandResult { stdout: "{played}\n" }
  })
}

const two_sets =
  "; two sets\r\n[Tv]\r\n-10: 9000 4500 560\r\n[TV]\r\n-10: 0 4294967295\r\nmute: 2400 600 1200\r\n"

test "a name that begins with a dash is found after --, in the device that's named" with scenarios {
  with_tool(() => {
    write_file("sets", two_sets)
    expect run_command("pack sets -o out")
      == CommandResult { stdout: "packed 3 buttons of 2 devices in 56 bytes\n" }
    expect run_command("play out -- TV -10") == CommandResult { stdout: "0 4294967295\n" }
    expect run_command("play out tv mute") == refusal(1, "there's no button with that name")
    expect run_command("pack sets -o sets")
      == refusal(2, "the output file exists and isn't a pack, so it was left alone")
    expect run_command("list out") == CommandResult { stdout: "Tv\nTV\n" }
  })
}

const held: Str = embed "samples/held.txt"

test "packing takes a button's last off for its final gap" with scenarios {
  with_tool(() => {
    expect explained(held).lines() == [
      "[tv]",
      "description of up, down, left, right",
      "  symbols: on 600 1200, off 600",
      "  frame 1: opening 2400 600, bits xx=01001 0000, period 45000",
      "  repeats from frame 1",
      "  final period 45000",
      "  bit 2: a copy of bit 1",
      "  size: 164 bits, and 2 bits a button, with 2 for its code",
    ]
  })
}

test "explain goes through every device" with scenarios {
  with_tool(() => {
    expect run_command("explain -", input: "[a]\n[b]\nc: 1")
      == CommandResult { stdout: "[a]\n[b]\nstored separately: c\n" }
  })
}

test "captures with no buttons are refused, and nothing is saved" with scenarios {
  with_tool(() => {
    earlier = saved_pack()
    text = each("", "; exported today\n", "[tv]", "; exported today\n\n[tv]\n[fan]\n")
    write_file("notes", text)
    command = each("pack -", "pack notes")
    expect run_command("{command} -o out", input: text) == refusal(1, no_buttons)
    expect saved_pack() == earlier
    expect run_command("{command} -o new", input: text) == refusal(1, no_buttons)
    expect read_file_bytes("new") is none
  })
}

test "a lack of buttons is reported after a bad line, and before a bad output" with scenarios {
  with_tool(() => {
    command = "pack - -o {each("out", "in", "/dev/stdout", "missing/out")}"
    expect run_command(command, input: "[tv]\n[tv]\n")
      == refusal(1, "line 2: there's already a device with this name")
    expect run_command(command, input: "[tv]\n") == refusal(1, no_buttons)
  })
}

test "one button is enough to pack, even with no durations" with scenarios {
  with_tool(() => {
    expect pack_summary("[spare]\n[tv]\noff:\n[fan]\n")
      == "packed 1 button of 3 devices in 36 bytes\n"
    expect pack_summary("[tv]\npower: 9000 4500 560\nmute: 9000 2250 560\n")
      == "packed 2 buttons of 1 device in 43 bytes\n"
  })
}

test "explain accepts captures with no buttons" with scenarios {
  with_tool(() => {
    write_file("notes", "; exported today\n\n[tv]\n[fan]\n")
    expect run_command("explain notes") == CommandResult { stdout: "[tv]\n[fan]\n" }
    expect run_command("explain -", input: "") == CommandResult {}
  })
}

test "captures are never overwritten" with scenarios {
  with_tool(() => {
    expect run_command(each("pack in -o in", "pack other -o in"))
      == refusal(2, "the output file exists and isn't a pack, so it was left alone")
    expect read_file("in") == remotes
  })
}

test "a device is never written to, since it may be a disk" with scenarios {
  with_tool(() => {
    write_file("/dev/sdb", remotes)
    expect run_command("pack in -o /dev/sdb")
      == refusal(2, "the output file exists and isn't a pack, so it was left alone")
    expect read_file("/dev/sdb") == remotes
  })
}

test "whatever fails, the pack is the old one or the new one" with scenarios {
  with_tool(() => check_all_or_nothing("pack other -o out", reads: ["unpack out"]))
}

test "two commands at once act as if one ran after the other" with scenarios {
  commands = ["pack other -o out", "pack in -o out", "unpack out"]
  with_tool(() => check_concurrent(commands[each(0..3)], commands[each(0..3)]))
}

// Leaves out the buttons whose names begin with this.
fn without(text: Str, name: Str) -> Text {
  text.lines().filter(line => not line.starts_with(name)).map(line => "{line}\n").join("")
}

const projector: Str = embed "samples/projector.txt"

test "a garbled capture doesn't change how the other buttons are described" with scenarios {
  with_tool(() => {
    description = """
      [projector]
      description of key 1, key 2, key 3, key 4, key 5, key 6, key 7, key 8
        symbols: on 560, off 560 1690
        frame 1: opening 9000 4500, bits 10100000 01011111 xxxxxx00 ~~~~~~11
        bits 24-29: the inverse of bits 16-21
        size: 195 bits, and 6 bits a button, with 6 for its code
      """

    expect explained(without(projector, "garbled")) == "{description}\n"
    expect explained(projector) == "{description}\nstored separately: garbled\n"
    expect pack_summary(projector) == "packed 9 buttons of 1 device in 231 bytes\n"
  })
}

const mixed: Str = embed "samples/mixed.txt"
const amplifier: Str = embed "samples/amplifier.txt"
const blind: Str = embed "samples/blind.txt"

test "two buttons from a code table don't spoil twenty learned ones" with scenarios {
  with_tool(() => {
    learned = without(mixed, "power")
    expect pack_summary(learned) == "packed 20 buttons of 1 device in 609 bytes\n"
    _ = pack_summary(mixed)
    expect saved_pack().size <= 680
    expect explained(mixed).starts_with(explained(learned))
  })
}

test "a button from a finer receiver is stored separately" with scenarios {
  with_tool(() => {
    expect pack_summary(amplifier) == "packed 25 buttons of 1 device in 386 bytes\n"
    expect explained(amplifier).lines() == [
      "[amplifier]",
      "description of {keys(24)}",
      "  biphase symbols: on 950 1800, off 850 1750",
      "  frame 1: opening none, bits 1010000x xxxxx",
      "  size: 156 bits, and 46 bits a button, with 6 for its code",
      "stored separately: mute",
    ]
  })
}

test "the odd button may come first, and the others may have any interval" with scenarios {
  with_tool(() => {
    expect explained(blind).lines() == [
      "[blind]",
      "description of {keys(20)}",
      "  symbols: on 448, off 352 1152",
      "  frame 1: opening 3040 1440, bits xxxxxxxx",
      "  size: 157 bits, and 40 bits a button, with 8 for its code",
      "stored separately: stop",
    ]
  })
}

fn keys(count: Size) -> Text { List.filled_by(count, i => "key {i + 1}").join(", ") }

const camera: Str = embed "samples/camera.txt"
const set_top_box: Str = embed "samples/set_top_box.txt"

test "exact timings that are on the interval don't hide in the others' jitter" with scenarios {
  with_tool(() => {
    expect explained(camera).starts_with(explained(without(camera, "exact")))
  })
}

test "one garbled capture doesn't keep three buttons from being described" with scenarios {
  with_tool(() => {
    expect explained(set_top_box)
      == explained(without(set_top_box, "garbled")) + "stored separately: garbled 1\n"
  })
}

const learned_tv: Str = embed "samples/cleaning/learned.txt"
const cleaned_tv: Str = embed "samples/cleaning/learned_cleaned.txt"
const code_table: Str = embed "samples/cleaning/code_table.txt"
const stepped: Str = embed "samples/cleaning/stepped.txt"

test "clean moves what the tolerance allows, and says how much it moved" with scenarios {
  with_tool(() => {
    write_file("learned", learned_tv)
    expect run_command("clean learned --percent 10 --ticks 100")
      == cleaning_result(cleaned_tv, 159, 536, 400)
    expect run_command("clean learned --ticks 100")
      == cleaning_result(cleaned_tv.replace("down: 9000", "down: 9400"), 158, 536, 100)

    by_percent = cleaned_tv
      .replace("power: 9000 4500 560", "power: 9000 4500 660")
      .replace("mute: 9000 4500 560 560 560", "mute: 9000 4500 560 560 509")
      .replace("up: 9000 4500 560 560 560", "up: 9000 4500 560 560 623")
    expect run_command("clean learned --percent 10") == cleaning_result(by_percent, 156, 536, 400)
    expect run_command("clean learned --ticks 0") == cleaning_result(learned_tv, 0, 536, 0)
    expect read_file("learned") == learned_tv
  })
}

test "exact captures come out of clean as unpack prints them" with scenarios {
  with_tool(() => {
    expect run_command("pack - -o out", input: code_table).exit_code == 0
    expect run_command("clean - --ticks 2000 --percent 100", input: code_table)
      == cleaning_result(run_command("unpack out").stdout, 0, 592, 0)
    expect run_command("clean in --ticks 4294967295") == cleaning_result(remotes, 0, 6, 0)
  })
}

test "clean removes jitter that explain shows as symbols" with scenarios {
  with_tool(() => {
    expect explained(stepped).contains("on 518 548 579")
    steady = stepped
      .replace("518", "548")
      .replace("579", "548")
      .replace("1583", "1614")
      .replace("1644", "1614")
    expect run_command("clean - --ticks 60", input: stepped)
      == cleaning_result(steady, 287, 708, 31)
  })
}

test "clean accepts captures with no buttons, and prints nothing if a line is bad" with scenarios {
  with_tool(() => {
    text = each("", "[tv]\n[fan]\n")
    expect run_command("clean - --ticks 100", input: text) == cleaning_result(text, 0, 0, 0)
    expect run_command(
      "clean - --ticks 100",
      input: "[tv]\npower: 9000 4500 560\n[fan]\nspeed: 1300 400 4oo\n",
    ) == refusal(1, "line 4: a duration must be a whole number from 0 to 4294967295")
  })
}

test "clean needs a tolerance that's in range" with scenarios {
  with_tool(() => {
    options = each(
      "",
      "--ticks",
      "--ticks -1",
      "--ticks 4294967296",
      "--ticks 1.5",
      "--percent 101",
      "--percent -1",
      "--ticks 5 --percent x",
    )
    refused = run_command("clean in {options}")
    expect refused.exit_code == 2 and refused.stdout == ""
  })
}

const learned_twice: Str = embed "samples/cleaning/learned_twice.txt"
const cleaned_twice: Str = embed "samples/cleaning/learned_twice_cleaned.txt"

test "clean warns of a button that has become the same as another of its device" with scenarios {
  with_tool(() => {
    result =
      run_command("clean - --ticks 100", input: learned_twice + learned_tv.replace("[tv]", "[den]"))
    expect result.exit_code == 0 and result.stdout.starts_with(cleaned_twice)
    [warning, summary] = result.stderr.lines() else panic("expected two lines")
    expect warning == "[tv] volume down is now the same as volume up"
    expect summary.starts_with("moved ")
  })
}

const fan: Str = embed "samples/cleaning/last_off.txt"
const cleaned_fan: Str = embed "samples/cleaning/last_off_cleaned.txt"

test "clean takes a button's last off for a symbol, if it's too short for a gap" with scenarios {
  with_tool(() => {
    expect run_command("clean - --ticks 100", input: fan)
      == cleaning_result(cleaned_fan, 4, 272, 43)
  })
}

const xmp_box: Str = embed "samples/cleaning/xmp.txt"
const cleaned_box: Str = embed "samples/cleaning/xmp_cleaned.txt"

test "XMP's offs of 2664 and 2800 each get their own value" with scenarios {
  with_tool(() => {
    expect run_command("clean - --ticks 150 --percent 10", input: xmp_box).stdout == cleaned_box
  })
}

const den: Str = embed "samples/cleaning/sony_and_rc6.txt"
const cleaned_den: Str = embed "samples/cleaning/sony_and_rc6_cleaned.txt"

test "an RC6 button doesn't take the timings of its remote's Sony buttons" with scenarios {
  with_tool(() => {
    expect run_command("clean - --ticks 400", input: den).stdout == cleaned_den
  })
}

const lounge: Str = embed "samples/cleaning/nec_and_jvc.txt"
const cleaned_lounge: Str = embed "samples/cleaning/nec_and_jvc_cleaned.txt"

test "JVC buttons don't take the timings of their remote's NEC buttons" with scenarios {
  with_tool(() => {
    expect run_command("clean - --ticks 150 --percent 10", input: lounge).stdout == cleaned_lounge
  })
}
