// What earlier versions wrote has to keep playing.

import server/scenarios { CommandResult, run_command, write_file }
import ../main { refusal, with_tool }

// Controllers still hold packs like these, so never write one again. 1.irp is from the first
// version (5212840), and 2.irp from the one that parts odd buttons (231d16b).
const first_pack: [u8] = embed "../samples/old_packs/1.irp"
const second_pack: [u8] = embed "../samples/old_packs/2.irp"
const old_captures: Str = embed "../samples/old_packs/captures.txt"

test "the packs that earlier versions wrote still play" with scenarios {
  with_tool(() => {
    write_file("old", each(first_pack, second_pack))
    expect run_command("unpack old") == CommandResult { stdout: old_captures }

    var device = ""
    for line in old_captures.lines() {
      if line.cut_last(':') is (button, some(durations)) {
        names = "'{device}' '{button}'"
        for typed in [names, names.upper_ascii()] {
          expect run_command("play old {typed}") == CommandResult { stdout: "{durations.trim()}\n" }
        }
      } else {
        device = line.trim_prefix("[").trim_suffix("]")
      }
    }

    expect run_command("pack in -o old").exit_code == 0
  })
}

// Versions up to a5c0b9c wrote these, for captures with no buttons.
const pack_of_nothing: [u8] = embed "../samples/old_packs/empty/no_devices.irp"
const pack_of_devices: [u8] = embed "../samples/old_packs/empty/no_buttons.irp"

test "the empty packs that earlier versions wrote still open" with scenarios {
  with_tool(() => {
    write_file("old", pack_of_nothing)
    expect run_command(each("list old", "unpack old")) == CommandResult {}

    write_file("old", pack_of_devices)
    expect run_command("unpack old") == CommandResult { stdout: "[tv]\n[fan]\n" }
    expect run_command("play old tv power") == refusal(1, "there's no button with that name")
    expect run_command("pack in -o old").exit_code == 0
  })
}

// The version at e06836b wrote this, from lines that are now refused.
const mistyped_pack: [u8] = embed "../samples/old_packs/mistyped/names.irp"

test "an earlier pack still plays under names that are now refused" with scenarios {
  with_tool(() => {
    write_file("old", mistyped_pack)
    expect run_command("list old") == CommandResult { stdout: "tv\nden] ; [x\n" }
    expect run_command("play old tv '[amp] ; rack'") == CommandResult { stdout: "2\n" }
    expect run_command("play old 'DEN] ; [X' 'power: 9000 4500 560mute'")
      == CommandResult { stdout: "9000 2250 560\n" }
    expect run_command("unpack old").stdout
      == "[tv]\n[amp] ; rack: 2\n[den] ; [x]\npower: 9000 4500 560mute: 9000 2250 560\n"
  })
}
