// Which names a script may have, and how they print.
import server/scenarios { CommandResult }
import ./end_to_end { ann_and_cal, chars_in, mistake, output_of, result_of, two_relays, with_tool }
import ./script

fn unprintable_in_name(line: Int, code: Str) -> CommandResult {
  mistake(line, "a name can't contain an invisible or unprintable character: {code}")
}

// Plays a script that has names in each kind of line and row. They all end with `suffix`.
fn output_for_names(suffix: Str) -> Text {
  office = """
    relay hub*
    device ann* at hub* sees list*
    device cal* at hub* sees list*
    """
  steps = """
    lose list*/ann*#1 to cal*
    write ann* list* Lunch?
    reply ann* list* to list*/ann*#1 Yes
    run 3
    reply cal* list* to list*/ann*#1 Yes
    show
    bar ann* list*
    crash ann*
    write ann* list* Hi
    """
  output_of(office.replace("*", suffix), [steps.replace("*", suffix)], "--trace")
}

test "a name with a comma is refused, and nothing is run" with scenarios {
  line = each(
    "device dee at south sees checklist, harbor",
    "device dee at south sees checklist,harbor",
    "device dee at south sees checklist , harbor",
    "device dee,fay at south sees checklist",
    "relay east,",
  )
  with_tool(() => {
    expect result_of(two_relays, [line])
      == mistake(6, "a name can't contain /, #, a comma or any kind of space")
  })
}

test "a comment or an update's text may have commas" with scenarios {
  lines = """
    device ann at north sees checklist
    # Ann, alone
    write ann checklist Call the clerk, then the judge
    """
  with_tool(() => {
    output = output_of("relay north", [lines])
    expect output.contains("  applied   checklist/ann#1  Call the clerk, then the judge\n")
  })
}

test "`except`, `but`, `not` or `without` after `sees` is a mistake" with scenarios {
  cases =
    each("all except harbor", "checklist NOT harbor", "all But harbor", "checklist without harbor")
  lines = """
    device ann at north sees harbor
    device cal at north sees {cases}
    write ann harbor Secret
    settle
    """
  problem = "list only the cases that the device sees, with no except, but, not or without"
  with_tool(() => expect result_of("relay north", [lines], "--trace") == mistake(3, problem))
}

test "`not` and `except` are ordinary in a device's name, a longer name or a text" with scenarios {
  first_line = each("relay north", "\u{feff}relay north")
  lines = """
    device not at north sees all notes exception butler Peña 李
    write not notes Call all except Bo
    """
  with_tool(() => {
    output = output_of(first_line, [lines])
    expect output.lines().has("not at north sees all, notes, exception, butler, Peña, 李")
    expect output.lines().has("  applied   notes/not#1  Call all except Bo")
  })
}

test "an invisible character in a name is a mistake, which gives its code" with scenarios {
  (line, code) = each(
    ("device ann at north sees checklist harbor harbor\u{200e}", "U+200E"),
    ("device cal at north sees harbor\u{200b}", "U+200B"),
    ("device a\u{ad}nn at north sees harbor", "U+00AD"),
    ("device ann at north sees harbor\u{fe0f}", "U+FE0F"),
    ("relay so\u{1b}uth", "U+001B"),
    ("device ann at north sees a,\u{e0041}\u{200b} b\u{ad}", "U+E0041"),
  )
  with_tool(
    () => expect result_of("relay north", [line], "--trace") == unprintable_in_name(2, code)
  )
}

test "a private-use character that wouldn't print as typed is a mistake in a name" with scenarios {
  with_tool(() => {
    expect result_of(ann_and_cal, ["relay a\u{10fe80}"], "--trace")
      == unprintable_in_name(4, "U+10FE80")
  })
}

test "any command that uses a name with an invisible character gives its code" with scenarios {
  line = each(
    "device bo at north* sees harbor",
    "write ann* harbor Hi",
    "write ann harbor* Hi",
    "reply ann harbor to harbor*/ann#1 Yes",
    "bar ann harbor*",
    "admit *ann harbor",
    "lose harbor/ann*#1 to north",
    "cut north* ann",
    "crash ann*",
  )
  lines = "device ann at north sees harbor\n{line.replace("*", "\u{200b}")}"
  with_tool(
    () => expect result_of("relay north", [lines], "--trace") == unprintable_in_name(3, "U+200B")
  )
}

test "every character that a name may have is printed as it was typed, everywhere" with scenarios {
  var accepted = ""
  for c in chars_in(each(0..17)) {
    _ = script.parse("relay a{c}b") catch _ { continue }
    accepted.push_char(c)
  }

  with_tool(() => expect output_for_names(accepted).replace(accepted, "*") == output_for_names("*"))
}
