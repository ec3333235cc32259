// The mistakes that a script can have, and what the user is told of each.

pub table Problem | message: Str {
  unknown_command | "this isn't a command, or its words are wrong"
  stray_break     | "a line has to end with LF or CR LF"
  late_node       | "relays and devices have to be declared before anything happens"
  bad_name        | "a name can't contain /, #, a comma or any kind of space"
  bad_char(Char)  | "a name can't contain an invisible or unprintable character"
  excluding_word  | "list only the cases that the device sees, with no except, but, not or without"
  name_taken      | "another relay or device has that name"
  unknown_relay   | "no relay has that name"
  unknown_device  | "no device has that name"
  unknown_node    | "no relay or device has that name"
  unknown_case    | "no device sees that case"
  not_linked      | "those two don't talk to each other"
  no_text         | "expected a device, a case and some text"
  bad_reply       | "expected a device, a case, `to`, an update and some text"
  bad_id          | "expected an update such as checklist/ann#1"
  bad_ticks       | "expected a number of ticks"
  bad_percent     | "expected a percentage from 0 to 100"
  bad_fault       | "expected loss, repeat, crash or delay, and then a number"
}

pub data BadLine { number: Int, problem: Problem }

pub fn BadLine.message(self) -> Text {
  message = "line {@number}: {@problem.message}"
  if @problem is :bad_char(c) { "{message}: U+{Int(c).hex(4).upper_ascii()}" } else { message }
}
