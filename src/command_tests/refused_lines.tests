// Which lines of the captures are refused, and with what message.

import server/scenarios { CommandResult, run_command }
import ../main { cleaning_result, refusal, remotes, with_tool }

test "a mistake in the captures leaves the previous pack alone" with scenarios {
  with_tool(() => {
    expect run_command("pack - -o out", input: "\nb: 1")
      == refusal(1, "line 2: a button needs a `[device]` line above it")
    expect run_command("unpack out").stdout == remotes
  })
}

test "a refused name is reported with the first character to remove, or as empty" with scenarios {
  (text, message) = each(
    ("[tv]\npower\u{200f}: 9000 4500 560\n", "line 2: a name can't have the character U+200F"),
    ("[den\ttv\u{200e}]\npower: 9000 4500 560\n", "line 1: a name can't have the character U+0009"),
    ("[\t\u{200e} ]\n", "line 1: a name can't have the character U+200E"),
    ("[ \t]\n", "line 1: a name can't be empty"),
    ("[tv]\n: 1\n", "line 2: a name can't be empty"),
  )

  with_tool(() => {
    expect run_command(each("pack - -o out", "explain -"), input: text) == refusal(1, message)
    expect run_command("unpack out") == CommandResult { stdout: remotes }
  })
}

const comment_after = "a comment needs a line of its own"
const lost_break = "a line break may be missing, since this name has a colon and then durations"

test "a mistyped line is refused, and doesn't become a button" with scenarios {
  (text, message) = each(
    (
      "[tv]\npower: 9000 4500 560\n[amp] ; rack: 2\nmute: 9000 2250 560\n",
      "line 3: {comment_after}",
    ),
    ("[tv]\npower: 9000 4500 560 ; learned 12:30\n", "line 2: {comment_after}"),
    ("[tv]\npower: 9000 4500 560mute: 9000 2250 560\n", "line 2: {lost_break}"),
  )

  with_tool(() => {
    command = each("pack - -o out", "explain -", "clean - --ticks 100")
    expect run_command(command, input: text) == refusal(1, message)
    expect run_command("unpack out") == CommandResult { stdout: remotes }
  })
}

test "other names with colons, semicolons and brackets are allowed" with scenarios {
  text = """
    [Den; north: 1 2]
    aspect 16:9: 9000 4500 560
    Input: 1: 9000 2250 560
    key ;: 2400 600 1200
    [1]: 889 889 1778
    zoom 4:3 x 2: 500
    [x]:

    """

  with_tool(() => {
    expect run_command("clean - --ticks 0", input: "; learned 12:30; by hand: 2 3\n{text}")
      == cleaning_result(text, 0, 13, 0)
  })
}
