// What `explain` shows of packing, for ordinary remotes and then for those with odd buttons.

import server/scenarios { CommandResult, run_command, write_file }
import ../main { explained, pack_summary, saved_pack, with_tool }

test "explain goes through every device" with scenarios {
  with_tool(() => {
    expect run_command("explain -", input: "[a]\n[b]\nc: 1")
      == CommandResult { stdout: "[a]\n[b]\nstored separately: c\n" }
  })
}

test "explain accepts captures with no buttons" with scenarios {
  with_tool(() => {
    write_file("notes", "; exported today\n\n[tv]\n[fan]\n")
    expect run_command("explain notes") == CommandResult { stdout: "[tv]\n[fan]\n" }
    expect run_command("explain -", input: "") == CommandResult {}
  })
}

const held: Str = embed "../samples/held.txt"

test "packing takes a button's last off for its final gap" with scenarios {
  with_tool(() => {
    expect explained(held).lines() == [
      "[tv]",
      "description of up, down, left, right",
      "  symbols: on 600 1200, off 600",
      "  frame 1: opening 2400 600, bits xx=01001 0000, period 45000",
      "  repeats from frame 1",
      "  final period 45000",
      "  bit 2: a copy of bit 1",
      "  size: 164 bits, and 2 bits a button, with 2 for its code",
    ]
  })
}

// Leaves out the buttons whose names begin with this.
fn without(text: Str, name: Str) -> Text {
  text.lines().filter(line => not line.starts_with(name)).map(line => "{line}\n").join("")
}

fn keys(count: Size) -> Text { List.filled_by(count, i => "key {i + 1}").join(", ") }

const projector: Str = embed "../samples/projector.txt"

test "a garbled capture doesn't change how the other buttons are described" with scenarios {
  with_tool(() => {
    description = """
      [projector]
      description of key 1, key 2, key 3, key 4, key 5, key 6, key 7, key 8
        symbols: on 560, off 560 1690
        frame 1: opening 9000 4500, bits 10100000 01011111 xxxxxx00 ~~~~~~11
        bits 24-29: the inverse of bits 16-21
        size: 195 bits, and 6 bits a button, with 6 for its code
      """

    expect explained(without(projector, "garbled")) == "{description}\n"
    expect explained(projector) == "{description}\nstored separately: garbled\n"
    expect pack_summary(projector) == "packed 9 buttons of 1 device in 231 bytes\n"
  })
}

const mixed: Str = embed "../samples/mixed.txt"
const amplifier: Str = embed "../samples/amplifier.txt"
const blind: Str = embed "../samples/blind.txt"

test "two buttons from a code table don't spoil twenty learned ones" with scenarios {
  with_tool(() => {
    learned = without(mixed, "power")
    expect pack_summary(learned) == "packed 20 buttons of 1 device in 609 bytes\n"
    _ = pack_summary(mixed)
    expect saved_pack().size <= 680
    expect explained(mixed).starts_with(explained(learned))
  })
}

test "a button from a finer receiver is stored separately" with scenarios {
  with_tool(() => {
    expect pack_summary(amplifier) == "packed 25 buttons of 1 device in 386 bytes\n"
    expect explained(amplifier).lines() == [
      "[amplifier]",
      "description of {keys(24)}",
      "  biphase symbols: on 950 1800, off 850 1750",
      "  frame 1: opening none, bits 1010000x xxxxx",
      "  size: 156 bits, and 46 bits a button, with 6 for its code",
      "stored separately: mute",
    ]
  })
}

test "the odd button may come first, and the others may have any interval" with scenarios {
  with_tool(() => {
    expect explained(blind).lines() == [
      "[blind]",
      "description of {keys(20)}",
      "  symbols: on 448, off 352 1152",
      "  frame 1: opening 3040 1440, bits xxxxxxxx",
      "  size: 157 bits, and 40 bits a button, with 8 for its code",
      "stored separately: stop",
    ]
  })
}

const camera: Str = embed "../samples/camera.txt"
const set_top_box: Str = embed "../samples/set_top_box.txt"

test "exact timings that are on the interval don't hide in the others' jitter" with scenarios {
  with_tool(() => {
    expect explained(camera).starts_with(explained(without(camera, "exact")))
  })
}

test "one garbled capture doesn't keep three buttons from being described" with scenarios {
  with_tool(() => {
    expect explained(set_top_box)
      == explained(without(set_top_box, "garbled")) + "stored separately: garbled 1\n"
  })
}
