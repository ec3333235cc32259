// What an update's text prints as.
import server/scenarios
import ./end_to_end { chars_in, output_of, with_tool }

// How a write's text and then a reply's are printed in the trace, and the same in two reports.
fn printings_of(text: Str) -> List<Text> {
  lines = """
    device ann at north sees checklist
    device bo at north sees checklist
    write ann checklist {text}
    reply ann checklist to checklist/ann#1 {text}
    settle
    """
  output = output_of("relay north", [lines], "--trace")

  in_trace = ["checklist/ann#1 after nothing: ", "re checklist/ann#1 after checklist/ann#1: "]
  in_report = ["applied   checklist/ann#1  ", "checklist/ann#2  re checklist/ann#1: "]
  output.split('\n').filter_map(line => {
    leads = if line.contains(" ann writes ") { in_trace } else { in_report }
    "{try leads.filter_map(lead => line.cut_text(lead).1).first()}"
  })
}

test "a script can't put control characters on the terminal" with scenarios {
  with_tool(() => {
    output = output_of("relay hub\ndevice josé at hub sees list", ["write josé list \u{1b}[2J"])
    expect output.contains("list/josé#1") and not output.contains("\u{1b}")
  })
}

test "a tab prints as a space, and a direction mark is left out" with scenarios {
  (typed, printed) = each(
    ("Hearing:\t9am", "Hearing: 9am"),
    ("Room\t\t4", "Room  4"),
    ("Due \u{200e}3\u{200f} May\u{61c}.", "Due 3 May."),
    ("\u{200f}\tMay \u{200e}", " May "),
    ("a\u{1b}b\u{202e}c", "a\u{fffd}b\u{fffd}c"),
  )
  with_tool(() => expect printings_of(typed) == List.filled(6, "{printed}"))
}

test "a text that's only a direction mark is still written" with scenarios {
  lines = ["device ann at north sees list", "write ann list \u{200e}"]
  with_tool(() => {
    output = output_of("relay north", lines, "--trace")
    expect output.lines().has("   0  ann writes list/ann#1 after nothing: ")
    expect output.lines().has("  applied   list/ann#1")
  })
}

test "any text reads the same in the trace and the report, and is safe to print" with scenarios {
  var typed = "", printed = ""
  for c in chars_in(each(0..17)) {
    match c {
      '\n'..='\r' | '\u{85}' | '\u{2028}' | '\u{2029}' => continue  // No line can have these.
      '\t' => printed.push(' ')
      '\u{61c}' | '\u{200e}' | '\u{200f}' => {}
      '\u{0}'..='\u{1f}' | '\u{7f}'..='\u{9f}' => printed.add("\u{fffd}")
      '\u{202a}'..='\u{202e}' | '\u{2066}'..='\u{2069}' => printed.add("\u{fffd}")
      '\u{10fe80}'..='\u{10feff}' => printed.add("\u{fffd}")
      else => printed.push_char(c)
    }

    typed.push_char(c)
  }

  with_tool(() => expect printings_of(typed) == List.filled(6, printed))
}
