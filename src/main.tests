// These tests run the real main on a simulated machine. This file has the helpers and the round
// trips, and command_tests/ has a file for each other subject.

import server/scenarios { CommandResult, read_file_bytes, run_command, write_file }

pub const remotes = "[tv]\npower: 9000 4500 560\nvolume up: 1 2\n-:\n[empty]\n[fan]\npower: 7\n"
const lamp = "[lamp]\non: 5 6 7\n"
pub const no_buttons = "the captures have no buttons"

// Runs a test's commands on a machine that has the captures in `in`, and their pack in `out`.
pub fn with_tool(scene: fn()) {
  scenarios.run(main, autostart: false, files: [("in", remotes), ("other", lamp)], () => {
    expect run_command("pack in -o out").exit_code == 0
    scene()
  })
}

pub fn saved_pack() -> List<u8> { read_file_bytes("out") else panic("with_tool saves it") }

pub fn refusal(exit_code: u8, message: Str) -> CommandResult {
  CommandResult { exit_code, stderr: "irpack: {message}\n" }
}

pub fn cleaning_result(stdout: Str, moved: Int, total: Int, farthest: Int) -> CommandResult {
  CommandResult {
    stdout,
    stderr: "moved {moved} of {total} durations, by at most {farthest} ticks\n",
  }
}

// Returns what `explain` prints for the captures.
pub fn explained(text: Str) -> Text { run_command("explain -", input: text).stdout }

// Returns what `pack` prints for the captures, after checking that they come back.
pub fn pack_summary(text: Str) -> Text {
  summary = run_command("pack - -o out", input: text).stdout
  expect run_command("unpack out") == CommandResult { stdout: text }
  summary
}

test "what was packed can be played, listed and unpacked" with scenarios {
  with_tool(() => {
    expect run_command("play out tv power") == CommandResult { stdout: "9000 4500 560\n" }
    expect run_command("play out fan power") == CommandResult { stdout: "7\n" }
    expect run_command("play out tv -") == CommandResult { stdout: "\n" }
    expect run_command("list out") == CommandResult { stdout: "tv\nempty\nfan\n" }
    expect run_command("list out tv") == CommandResult { stdout: "power\nvolume up\n-\n" }
    expect run_command("unpack out") == CommandResult { stdout: remotes }
  })
}

test "captures may come from standard input, and the summary gives the pack's size" with scenarios {
  with_tool(() => {
    packed = run_command("pack - -o out", input: "[a]\r\nb: 1 2 3")
    size = saved_pack().size
    expect packed == CommandResult { stdout: "packed 1 button of 1 device in {size} bytes\n" }
    expect run_command("unpack out") == CommandResult { stdout: "[a]\nb: 1 2 3\n" }
  })
}

test "a button that's longer than a piece of output is printed whole" with scenarios {
  with_tool(() => {
    text = "[a]\nb:{" 1234".repeat(2000)}\n"
    expect run_command("pack - -o out", input: text).exit_code == 0
    expect run_command("unpack out") == CommandResult { stdout: text }
  })
}

// Each of these could be mistaken for a part of the captures' syntax, or for spacing.
const odd_names = ["a", "a b", "[a]", "a]", "a: 1", ":", "#", "-1", "a;", "\u{a0}", "\u{feff}", "é"]

type OddName = Int where 0 <= it < odd_names.size
type Buttons = List<(OddName, List<u32>)> where it.size <= 4
type Remotes = List<(OddName, Buttons)> where it.size <= 3

// The proofs begin with the parsed captures and end with the player, so this covers the text.
test "any captures come back as they were written, or are refused for having no buttons" (
  drawn: Remotes,
) with scenarios {
  var text = "", played = List<(Text, Text)>()
  for device, buttons in Map.of_pairs(drawn) {
    text.add("[{odd_names[device]}]\n")
    for button, durations in Map.of_pairs(buttons) {
      spelled = durations.map(duration => " {duration}").join("")
      text.add("{odd_names[button]}:{spelled}\n")
      played.push(("'{odd_names[device]}' '{odd_names[button]}'", "{spelled.trim()}\n"))
    }
  }

  with_tool(() => {
    if played.is_empty() {
      expect run_command("pack - -o out", input: text) == refusal(1, no_buttons)
      expect run_command("unpack out") == CommandResult { stdout: remotes }
      expect explained(text) == text
      return
    }

    expect pack_summary(text).starts_with("packed {played.size} ")
    for (names, stdout) in played {
      expect run_command("play out -- {names}") == CommandResult { stdout }
    }
  })
}

test "each failure has its message and exit code" with scenarios {
  with_tool(() => {
    expect run_command("play out radio power") == refusal(1, "there's no device with that name")
    expect run_command("list out radio") == refusal(1, "there's no device with that name")
    expect run_command("play out tv mute") == refusal(1, "there's no button with that name")
    expect run_command("unpack in") == refusal(1, "this file isn't a pack")
    expect run_command("unpack x") == refusal(2, "\"x\": no such file or folder")
    expect run_command("pack in").exit_code == 2

    write_file("cut", saved_pack()[..20])
    expect run_command("play cut tv power") == refusal(1, "the pack is damaged")
    write_file("broken", "IRP\u{1} with a wrong checksum")
    expect run_command("unpack broken") == refusal(1, "the pack is damaged")
  })
}
