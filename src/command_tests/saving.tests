// When `pack` saves, and what it leaves behind if it refuses or fails.

import server/scenarios {
  check_all_or_nothing, check_concurrent, read_file, read_file_bytes, run_command, write_file,
}
import ../main { no_buttons, pack_summary, refusal, remotes, saved_pack, with_tool }

test "captures with no buttons are refused, and nothing is saved" with scenarios {
  with_tool(() => {
    earlier = saved_pack()
    text = each("", "; exported today\n", "[tv]", "; exported today\n\n[tv]\n[fan]\n")
    write_file("notes", text)
    command = each("pack -", "pack notes")
    expect run_command("{command} -o out", input: text) == refusal(1, no_buttons)
    expect saved_pack() == earlier
    expect run_command("{command} -o new", input: text) == refusal(1, no_buttons)
    expect read_file_bytes("new") is none
  })
}

test "a lack of buttons is reported after a bad line, and before a bad output" with scenarios {
  with_tool(() => {
    command = "pack - -o {each("out", "in", "/dev/stdout", "missing/out")}"
    expect run_command(command, input: "[tv]\n[tv]\n")
      == refusal(1, "line 2: there's already a device with this name")
    expect run_command(command, input: "[tv]\n") == refusal(1, no_buttons)
  })
}

test "one button is enough to pack, even with no durations" with scenarios {
  with_tool(() => {
    expect pack_summary("[spare]\n[tv]\noff:\n[fan]\n")
      == "packed 1 button of 3 devices in 36 bytes\n"
    expect pack_summary("[tv]\npower: 9000 4500 560\nmute: 9000 2250 560\n")
      == "packed 2 buttons of 1 device in 43 bytes\n"
  })
}

test "captures are never overwritten" with scenarios {
  with_tool(() => {
    expect run_command(each("pack in -o in", "pack other -o in"))
      == refusal(2, "the output file exists and isn't a pack, so it was left alone")
    expect read_file("in") == remotes
  })
}

test "a device is never written to, since it may be a disk" with scenarios {
  with_tool(() => {
    write_file("/dev/sdb", remotes)
    expect run_command("pack in -o /dev/sdb")
      == refusal(2, "the output file exists and isn't a pack, so it was left alone")
    expect read_file("/dev/sdb") == remotes
  })
}

test "whatever fails, the pack is the old one or the new one" with scenarios {
  with_tool(() => check_all_or_nothing("pack other -o out", reads: ["unpack out"]))
}

test "two commands at once act as if one ran after the other" with scenarios {
  commands = ["pack other -o out", "pack in -o out", "unpack out"]
  with_tool(() => check_concurrent(commands[each(0..3)], commands[each(0..3)]))
}
