// These tests run the real main on a simulated machine. This file has the helpers and the round
// trips, and command_tests/ has a file for each other subject.

import server/scenarios {
  CommandResult, check_all_or_nothing, check_concurrent, read_file, read_file_bytes, run_command,
  write_file,
}

pub const remotes = "[tv]\npower: 9000 4500 560\nvolume up: 1 2\n-:\n[empty]\n[fan]\npower: 7\n"
const lamp = "[lamp]\non: 5 6 7\n"
pub const no_buttons = "the captures have no buttons"

// Runs a test's commands on a machine that has the captures in `in`, and their pack in `out`.
pub fn with_tool(scene: fn()) {
  scenarios.run(main, autostart: false, files: [("in", remotes), ("other", lamp)], () => {
    expect run_command("pack in -o out").exit_code == 0
    scene()
  })
}

pub fn saved_pack() -> List<u8> { read_file_bytes("out") else panic("with_tool saves it") }

pub fn refusal(exit_code: u8, message: Str) -> CommandResult {
  CommandResult { exit_code, stderr: "irpack: {message}\n" }
}

pub fn cleaning_result(stdout: Str, moved: Int, total: Int, farthest: Int) -> CommandResult {
  CommandResult {
    stdout,
    stderr: "moved {moved} of {total} durations, by at most {farthest} ticks\n",
  }
}

// Returns what `explain` prints for the captures.
pub fn explained(text: Str) -> Text { run_command("explain -", input: text).stdout }

// Returns what `pack` prints for the captures, after checking that they come back.
pub fn pack_summary(text: Str) -> Text {
  summary = run_command("pack - -o out", input: text).stdout
  expect run_command("unpack out") == CommandResult { stdout: text }
  summary
}

test "what was packed can be played, listed and unpacked" with scenarios {
  with_tool(() => {
    expect run_command("play out tv power") == CommandResult { stdout: "9000 4500 560\n" }
    expect run_command("play out fan power") == CommandResult { stdout: "7\n" }
    expect run_command("play out tv -") == CommandResult { stdout: "\n" }
    expect run_command("list out") == CommandResult { stdout: "tv\nempty\nfan\n" }
    expect run_command("list out tv") == CommandResult { stdout: "power\nvolume up\n-\n" }
    expect run_command("unpack out") == CommandResult { stdout: remotes }
  })
}

test "captures may come from standard input, and the summary gives the pack's size" with scenarios {
  with_tool(() => {
    packed = run_command("pack - -o out", input: "[a]\r\nb: 1 2 3")
    size = saved_pack().size
    expect packed == CommandResult { stdout: "packed 1 button of 1 device in {size} bytes\n" }
    expect run_command("unpack out") == CommandResult { stdout: "[a]\nb: 1 2 3\n" }
  })
}

test "a button that's longer than a piece of output is printed whole" with scenarios {
  with_tool(() => {
    text = "[a]\nb:{" 1234".repeat(2000)}\n"
    expect run_command("pack - -o out", input: text).exit_code == 0
    expect run_command("unpack out") == CommandResult { stdout: text }
  })
}

// Each of these could be mistaken for a part of the captures' syntax, or for spacing.
const odd_names = ["a", "a b", "[a]", "a]", "a: 1", ":", "#", "-1", "a;", "\u{a0}", "\u{feff}", "é"]

type OddName = Int where 0 <= it < odd_names.size
type Buttons = List<(OddName, List<u32>)> where it.size <= 4
type Remotes = List<(OddName, Buttons)> where it.size <= 3

// The proofs begin with the parsed captures and end with the player, so this covers the text.
test "any captures come back as they were written, or are refused for having no buttons" (
  drawn: Remotes,
) with scenarios {
  var text = "", played = List<(Text, Text)>()
  for device, buttons in Map.of_pairs(drawn) {
    text.add("[{odd_names[device]}]\n")
    for button, durations in Map.of_pairs(buttons) {
      spelled = durations.map(duration => " {duration}").join("")
      text.add("{odd_names[button]}:{spelled}\n")
      played.push(("'{odd_names[device]}' '{odd_names[button]}'", "{spelled.trim()}\n"))
    }
  }

  with_tool(() => {
    if played.is_empty() {
      expect run_command("pack - -o out", input: text) == refusal(1, no_buttons)
      expect run_command("unpack out") == CommandResult { stdout: remotes }
      expect explained(text) == text
      return
    }

    expect pack_summary(text).starts_with("packed {played.size} ")
    for (names, stdout) in played {
      expect run_command("play out -- {names}") == CommandResult { stdout }
    }
  })
}

test "each failure has its message and exit code" with scenarios {
  with_tool(() => {
    expect run_command("play out radio power") == refusal(1, "there's no device with that name")
    expect run_command("list out radio") == refusal(1, "there's no device with that name")
    expect run_command("play out tv mute") == refusal(1, "there's no button with that name")
    expect run_command("unpack in") == refusal(1, "this file isn't a pack")
    expect run_command("unpack x") == refusal(2, "\"x\": no such file or folder")
    expect run_command("pack in").exit_code == 2

    write_file("cut", saved_pack()[..20])
    expect run_command("play cut tv power") == refusal(1, "the pack is damaged")
    write_file("broken", "IRP\u{1} with a wrong checksum")
    expect run_command("unpack broken") == refusal(1, "the pack is damaged")
  })
}

test "a name may begin with a byte order mark, as where two files were joined" with scenarios {
  with_tool(() => {
    name = each("\u{feff}a", "\u{feff}")
    text = "[{name}]\n{name}: 1\na: 2\n"
    expect pack_summary(text).starts_with("packed 2 buttons")
    expect run_command("list out {name}") == CommandResult { stdout: "{name}\na\n" }
    expect run_command("play out {name} {name}") == CommandResult { stdout: "1\n" }
    expect run_command("play out {name} a") == CommandResult { stdout: "2\n" }
  })
}

const house = """
  [Living Room TV]
  POWER: 9000 4500 560 560 560 1690 560
  Volume Up: 9000 4500 560 1690 560 560 560
  HDMI 1: 9000 4500 560 1690 560 1690 560
  [amp]
  power: 2400 600 1200 600 600
  Écran: 2400 600 600 600 1200
  Input [A]: 2400 600 1200 600 1200

  """

test "a device is found whatever its capitals, and names are printed as captured" with scenarios {
  with_tool(() => {
    expect pack_summary(house) == "packed 6 buttons of 2 devices in 122 bytes\n"
    expect run_command("list out") == CommandResult { stdout: "Living Room TV\namp\n" }
    expect run_command("list out 'LIVING ROOM tv'")
      == CommandResult { stdout: "POWER\nVolume Up\nHDMI 1\n" }
    expect run_command("play out AMP power") == CommandResult { stdout: "2400 600 1200 600 600\n" }
    expect run_command("list out '{each("", "living room", "livingroomtv", "AMP ", "AMPS")}'")
      == refusal(1, "there's no device with that name")
  })
}

test "of devices that differ only in case, the exact one is found, or the first" with scenarios {
  with_tool(() => {
    _ = pack_summary("[Tv]\npower: 1\n[TV]\npower: 2\nmute: 3\n")
    expect run_command("play out TV power") == CommandResult { stdout: "2\n" }
    expect run_command("list out TV") == CommandResult { stdout: "power\nmute\n" }

    first = each("Tv", "tv")
    expect run_command("play out {first} power") == CommandResult { stdout: "1\n" }
    expect run_command("list out {first}") == CommandResult { stdout: "power\n" }
    expect run_command("play out {first} mute") == refusal(1, "there's no button with that name")
  })
}

test "a button is found whatever the case of A to Z, in the device that's named" with scenarios {
  with_tool(() => {
    _ = pack_summary(house)
    expect run_command("play out 'living room tv' 'VOLUME UP'")
      == CommandResult { stdout: "9000 4500 560 1690 560 560 560\n" }
    expect run_command("play out 'Living Room TV' power")
      == CommandResult { stdout: "9000 4500 560 560 560 1690 560\n" }
    expect run_command("play out amp POWER") == CommandResult { stdout: "2400 600 1200 600 600\n" }
    expect run_command("play out AMP ÉCRAN") == CommandResult { stdout: "2400 600 600 600 1200\n" }

    missing = each("amp écran", `Amp 'input {a}'`, "AMP 'volume up'", "amp POWE", "amp ''")
    expect run_command("play out {missing}") == refusal(1, "there's no button with that name")
  })
}

test "of buttons that differ only in case, the exact one is found, or the first" with scenarios {
  with_tool(() => {
    _ = pack_summary("[tv]\nOff: 1\nOFF: 2\n[fan]\nOFF: 3\nOff: 4\noff: 5\n")
    (names, played) = each(
      ("tv Off", 1),
      ("tv OFF", 2),
      ("tv off", 1),
      ("FAN Off", 4),
      ("fan off", 5),
      ("fan oFF", 3),
    )
    expect run_command("play out {names}") == CommandResult { stdout: "{played}\n" }
  })
}

const two_sets =
  "; two sets\r\n[Tv]\r\n-10: 9000 4500 560\r\n[TV]\r\n-10: 0 4294967295\r\nmute: 2400 600 1200\r\n"

test "a name that begins with a dash is found after --, in the device that's named" with scenarios {
  with_tool(() => {
    write_file("sets", two_sets)
    expect run_command("pack sets -o out")
      == CommandResult { stdout: "packed 3 buttons of 2 devices in 56 bytes\n" }
    expect run_command("play out -- TV -10") == CommandResult { stdout: "0 4294967295\n" }
    expect run_command("play out tv mute") == refusal(1, "there's no button with that name")
    expect run_command("pack sets -o sets")
      == refusal(2, "the output file exists and isn't a pack, so it was left alone")
    expect run_command("list out") == CommandResult { stdout: "Tv\nTV\n" }
  })
}

test "captures with no buttons are refused, and nothing is saved" with scenarios {
  with_tool(() => {
    earlier = saved_pack()
    text = each("", "; exported today\n", "[tv]", "; exported today\n\n[tv]\n[fan]\n")
    write_file("notes", text)
    command = each("pack -", "pack notes")
    expect run_command("{command} -o out", input: text) == refusal(1, no_buttons)
    expect saved_pack() == earlier
    expect run_command("{command} -o new", input: text) == refusal(1, no_buttons)
    expect read_file_bytes("new") is none
  })
}

test "a lack of buttons is reported after a bad line, and before a bad output" with scenarios {
  with_tool(() => {
    command = "pack - -o {each("out", "in", "/dev/stdout", "missing/out")}"
    expect run_command(command, input: "[tv]\n[tv]\n")
      == refusal(1, "line 2: there's already a device with this name")
    expect run_command(command, input: "[tv]\n") == refusal(1, no_buttons)
  })
}

test "one button is enough to pack, even with no durations" with scenarios {
  with_tool(() => {
    expect pack_summary("[spare]\n[tv]\noff:\n[fan]\n")
      == "packed 1 button of 3 devices in 36 bytes\n"
    expect pack_summary("[tv]\npower: 9000 4500 560\nmute: 9000 2250 560\n")
      == "packed 2 buttons of 1 device in 43 bytes\n"
  })
}

test "captures are never overwritten" with scenarios {
  with_tool(() => {
    expect run_command(each("pack in -o in", "pack other -o in"))
      == refusal(2, "the output file exists and isn't a pack, so it was left alone")
    expect read_file("in") == remotes
  })
}

test "a device is never written to, since it may be a disk" with scenarios {
  with_tool(() => {
    write_file("/dev/sdb", remotes)
    expect run_command("pack in -o /dev/sdb")
      == refusal(2, "the output file exists and isn't a pack, so it was left alone")
    expect read_file("/dev/sdb") == remotes
  })
}

test "whatever fails, the pack is the old one or the new one" with scenarios {
  with_tool(() => check_all_or_nothing("pack other -o out", reads: ["unpack out"]))
}

test "two commands at once act as if one ran after the other" with scenarios {
  commands = ["pack other -o out", "pack in -o out", "unpack out"]
  with_tool(() => check_concurrent(commands[each(0..3)], commands[each(0..3)]))
}
