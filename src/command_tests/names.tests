// How `play` and `list` find a device and a button by name.

import server/scenarios { CommandResult, run_command, write_file }
import ../main { pack_summary, refusal, with_tool }

const house = """
  [Living Room TV]
  POWER: 9000 4500 560 560 560 1690 560
  Volume Up: 9000 4500 560 1690 560 560 560
  HDMI 1: 9000 4500 560 1690 560 1690 560
  [amp]
  power: 2400 600 1200 600 600
  Écran: 2400 600 600 600 1200
  Input [A]: 2400 600 1200 600 1200

  """

test "a device is found whatever its capitals, and names are printed as captured" with scenarios {
  with_tool(() => {
    expect pack_summary(house) == "packed 6 buttons of 2 devices in 122 bytes\n"
    expect run_command("list out") == CommandResult { stdout: "Living Room TV\namp\n" }
    expect run_command("list out 'LIVING ROOM tv'")
      == CommandResult { stdout: "POWER\nVolume Up\nHDMI 1\n" }
    expect run_command("play out AMP power") == CommandResult { stdout: "2400 600 1200 600 600\n" }
    expect run_command("list out '{each("", "living room", "livingroomtv", "AMP ", "AMPS")}'")
      == refusal(1, "there's no device with that name")
  })
}

test "of devices that differ only in case, the exact one is found, or the first" with scenarios {
  with_tool(() => {
    _ = pack_summary("[Tv]\npower: 1\n[TV]\npower: 2\nmute: 3\n")
    expect run_command("play out TV power") == CommandResult { stdout: "2\n" }
    expect run_command("list out TV") == CommandResult { stdout: "power\nmute\n" }

    first = each("Tv", "tv")
    expect run_command("play out {first} power") == CommandResult { stdout: "1\n" }
    expect run_command("list out {first}") == CommandResult { stdout: "power\n" }
    expect run_command("play out {first} mute") == refusal(1, "there's no button with that name")
  })
}

test "a button is found whatever the case of A to Z, in the device that's named" with scenarios {
  with_tool(() => {
    _ = pack_summary(house)
    expect run_command("play out 'living room tv' 'VOLUME UP'")
      == CommandResult { stdout: "9000 4500 560 1690 560 560 560\n" }
    expect run_command("play out 'Living Room TV' power")
      == CommandResult { stdout: "9000 4500 560 560 560 1690 560\n" }
    expect run_command("play out amp POWER") == CommandResult { stdout: "2400 600 1200 600 600\n" }
    expect run_command("play out AMP ÉCRAN") == CommandResult { stdout: "2400 600 600 600 1200\n" }

    missing = each("amp écran", `Amp 'input {a}'`, "AMP 'volume up'", "amp POWE", "amp ''")
    expect run_command("play out {missing}") == refusal(1, "there's no button with that name")
  })
}

test "of buttons that differ only in case, the exact one is found, or the first" with scenarios {
  with_tool(() => {
    _ = pack_summary("[tv]\nOff: 1\nOFF: 2\n[fan]\nOFF: 3\nOff: 4\noff: 5\n")
    (names, played) = each(
      ("tv Off", 1),
      ("tv OFF", 2),
      ("tv off", 1),
      ("FAN Off", 4),
      ("fan off", 5),
      ("fan oFF", 3),
    )
    expect run_command("play out {names}") == CommandResult { stdout: "{played}\n" }
  })
}

const two_sets =
  "; two sets\r\n[Tv]\r\n-10: 9000 4500 560\r\n[TV]\r\n-10: 0 4294967295\r\nmute: 2400 600 1200\r\n"

test "a name that begins with a dash is found after --, in the device that's named" with scenarios {
  with_tool(() => {
    write_file("sets", two_sets)
    expect run_command("pack sets -o out")
      == CommandResult { stdout: "packed 3 buttons of 2 devices in 56 bytes\n" }
    expect run_command("play out -- TV -10") == CommandResult { stdout: "0 4294967295\n" }
    expect run_command("play out tv mute") == refusal(1, "there's no button with that name")
    expect run_command("pack sets -o sets")
      == refusal(2, "the output file exists and isn't a pack, so it was left alone")
    expect run_command("list out") == CommandResult { stdout: "Tv\nTV\n" }
  })
}

test "a name may begin with a byte order mark, as where two files were joined" with scenarios {
  with_tool(() => {
    name = each("\u{feff}a", "\u{feff}")
    text = "[{name}]\n{name}: 1\na: 2\n"
    expect pack_summary(text).starts_with("packed 2 buttons")
    expect run_command("list out {name}") == CommandResult { stdout: "{name}\na\n" }
    expect run_command("play out {name} {name}") == CommandResult { stdout: "1\n" }
    expect run_command("play out {name} a") == CommandResult { stdout: "2\n" }
  })
}
