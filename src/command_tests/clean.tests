// What `clean` prints: its tolerance and messages first, and then the timings that it keeps apart.

import server/scenarios { read_file, run_command, write_file }
import ../main { cleaning_result, explained, refusal, remotes, with_tool }

const learned_tv: Str = embed "../samples/cleaning/learned.txt"
const cleaned_tv: Str = embed "../samples/cleaning/learned_cleaned.txt"
const code_table: Str = embed "../samples/cleaning/code_table.txt"
const stepped: Str = embed "../samples/cleaning/stepped.txt"

test "clean moves what the tolerance allows, and says how much it moved" with scenarios {
  with_tool(() => {
    write_file("learned", learned_tv)
    expect run_command("clean learned --percent 10 --ticks 100")
      == cleaning_result(cleaned_tv, 159, 536, 400)
    expect run_command("clean learned --ticks 100")
      == cleaning_result(cleaned_tv.replace("down: 9000", "down: 9400"), 158, 536, 100)

    by_percent = cleaned_tv
      .replace("power: 9000 4500 560", "power: 9000 4500 660")
      .replace("mute: 9000 4500 560 560 560", "mute: 9000 4500 560 560 509")
      .replace("up: 9000 4500 560 560 560", "up: 9000 4500 560 560 623")
    expect run_command("clean learned --percent 10") == cleaning_result(by_percent, 156, 536, 400)
    expect run_command("clean learned --ticks 0") == cleaning_result(learned_tv, 0, 536, 0)
    expect read_file("learned") == learned_tv
  })
}

test "clean needs a tolerance that's in range" with scenarios {
  with_tool(() => {
    options = each(
      "",
      "--ticks",
      "--ticks -1",
      "--ticks 4294967296",
      "--ticks 1.5",
      "--percent 101",
      "--percent -1",
      "--ticks 5 --percent x",
    )
    refused = run_command("clean in {options}")
    expect refused.exit_code == 2 and refused.stdout == ""
  })
}

test "clean accepts captures with no buttons, and prints nothing if a line is bad" with scenarios {
  with_tool(() => {
    text = each("", "[tv]\n[fan]\n")
    expect run_command("clean - --ticks 100", input: text) == cleaning_result(text, 0, 0, 0)
    expect run_command(
      "clean - --ticks 100",
      input: "[tv]\npower: 9000 4500 560\n[fan]\nspeed: 1300 400 4oo\n",
    ) == refusal(1, "line 4: a duration must be a whole number from 0 to 4294967295")
  })
}

const learned_twice: Str = embed "../samples/cleaning/learned_twice.txt"
const cleaned_twice: Str = embed "../samples/cleaning/learned_twice_cleaned.txt"

test "clean warns of a button that has become the same as another of its device" with scenarios {
  with_tool(() => {
    result =
      run_command("clean - --ticks 100", input: learned_twice + learned_tv.replace("[tv]", "[den]"))
    expect result.exit_code == 0 and result.stdout.starts_with(cleaned_twice)
    [warning, summary] = result.stderr.lines() else panic("expected two lines")
    expect warning == "[tv] volume down is now the same as volume up"
    expect summary.starts_with("moved ")
  })
}

test "exact captures come out of clean as unpack prints them" with scenarios {
  with_tool(() => {
    expect run_command("pack - -o out", input: code_table).exit_code == 0
    expect run_command("clean - --ticks 2000 --percent 100", input: code_table)
      == cleaning_result(run_command("unpack out").stdout, 0, 592, 0)
    expect run_command("clean in --ticks 4294967295") == cleaning_result(remotes, 0, 6, 0)
  })
}

test "clean removes jitter that explain shows as symbols" with scenarios {
  with_tool(() => {
    expect explained(stepped).contains("on 518 548 579")
    steady = stepped
      .replace("518", "548")
      .replace("579", "548")
      .replace("1583", "1614")
      .replace("1644", "1614")
    expect run_command("clean - --ticks 60", input: stepped)
      == cleaning_result(steady, 287, 708, 31)
  })
}

const fan: Str = embed "../samples/cleaning/last_off.txt"
const cleaned_fan: Str = embed "../samples/cleaning/last_off_cleaned.txt"

test "clean takes a button's last off for a symbol, if it's too short for a gap" with scenarios {
  with_tool(() => {
    expect run_command("clean - --ticks 100", input: fan)
      == cleaning_result(cleaned_fan, 4, 272, 43)
  })
}

const xmp_box: Str = embed "../samples/cleaning/xmp.txt"
const cleaned_box: Str = embed "../samples/cleaning/xmp_cleaned.txt"

test "XMP's offs of 2664 and 2800 each get their own value" with scenarios {
  with_tool(() => {
    expect run_command("clean - --ticks 150 --percent 10", input: xmp_box).stdout == cleaned_box
  })
}

const den: Str = embed "../samples/cleaning/sony_and_rc6.txt"
const cleaned_den: Str = embed "../samples/cleaning/sony_and_rc6_cleaned.txt"

test "an RC6 button doesn't take the timings of its remote's Sony buttons" with scenarios {
  with_tool(() => {
    expect run_command("clean - --ticks 400", input: den).stdout == cleaned_den
  })
}

const lounge: Str = embed "../samples/cleaning/nec_and_jvc.txt"
const cleaned_lounge: Str = embed "../samples/cleaning/nec_and_jvc_cleaned.txt"

test "JVC buttons don't take the timings of their remote's NEC buttons" with scenarios {
  with_tool(() => {
    expect run_command("clean - --ticks 150 --percent 10", input: lounge).stdout == cleaned_lounge
  })
}
