// Reads a script, which sets up an office and then says what happens in it. README.md has the
// commands. Every name is checked here, so a script that parses can be run to its end.
import unicode
import ./network { Faults, Percent }
import ./office { Action }
import ./plan { Member, Plan }
import ./update { UpdateId }

const byte_order_mark = "\u{feff}"  // Some editors begin a file with this.
const direction_marks: List<Text> = ["\u{61c}", "\u{200e}", "\u{200f}"]

// As cases, these would let a device into the very case that the line was meant to keep it out of.
const excluding_words: List<Text> = ["except", "but", "not", "without"]

pub type Step = act(Action) | show
pub data Script { plan: Plan = Plan {}, steps: List<Step> = [] }

pub table Problem | message: Str {
  unknown_command | "this isn't a command, or its words are wrong"
  stray_break     | "a line has to end with LF or CR LF"
  late_node       | "relays and devices have to be declared before anything happens"
  bad_name        | "a name can't contain /, #, a comma or any kind of space"
  bad_char(Char)  | "a name can't contain an invisible or unprintable character"
  excluding_word  | "list only the cases that the device sees, with no except, but, not or without"
  name_taken      | "another relay or device has that name"
  unknown_relay   | "no relay has that name"
  unknown_device  | "no device has that name"
  unknown_node    | "no relay or device has that name"
  unknown_case    | "no device sees that case"
  not_linked      | "those two don't talk to each other"
  no_text         | "expected a device, a case and some text"
  bad_reply       | "expected a device, a case, `to`, an update and some text"
  bad_id          | "expected an update such as checklist/ann#1"
  bad_ticks       | "expected a number of ticks"
  bad_percent     | "expected a percentage from 0 to 100"
  bad_fault       | "expected loss, repeat, crash or delay, and then a number"
}

pub data BadLine { number: Int, problem: Problem }

pub fn BadLine.message(self) -> Text {
  message = "line {@number}: {@problem.message}"
  if @problem is :bad_char(c) { "{message}: U+{Int(c).hex(4).upper_ascii()}" } else { message }
}

pub fn parse(text: Str) -> Script {
  claim if succeeds { result.plan.is_valid() }

  var script = Script {}
  for index, raw_line in text.trim_prefix(byte_order_mark).lines() {
    script.add_line(raw_line.trim()) catch problem { fail BadLine { number: index + 1, problem } }
  }

  script
}

fn Script.add_line(edit self, line: Str) {
  claim if (old @plan).is_valid() { @plan.is_valid() }

  if has_line_break(line) { fail Problem.stray_break }
  if line.is_empty() or line.starts_with("#") { return }

  words = line.words().list()
  match words {
    ["relay", name] => {
      @check_new_node(name)
      @plan.relays.push(name)
    }
    ["device", name, "at", relay, "sees", ..] => @add_device(name, relay, words[5..])
    ["show"] => @steps.push(:show)
    ["write", ..] => @steps.push(:act(@parse_write(line)))
    ["reply", ..] => @steps.push(:act(@parse_reply(line)))
    else => @steps.push(:act(@parse_action(words)))
  }
}

// Editors disagree on whether these end a line, so neither reading is safe, even in a comment.
fn has_line_break(line: Str) -> Bool {
  line.chars.any(c => c is '\r' | '\u{b}' | '\u{c}' | '\u{85}' | '\u{2028}' | '\u{2029}')
}

fn Script.add_device(edit self, name: Str, relay: Str, case_names: [Str]) {
  @check_new_node(name)
  if not @plan.relays.has(relay) { fail bad_char_in(relay) else :unknown_relay }

  var cases = List<Text>()
  for case in case_names {
    check_name(case)
    if excluding_words.any(word => case.equals_no_case_ascii(word)) { fail Problem.excluding_word }
    cases.push_unique(case)
  }

  @plan.staff.push(Member { name, relay, cases })
}

fn Script.check_new_node(self, name: Str) {
  if not @steps.is_empty() { fail Problem.late_node }
  check_name(name)
  if @plan.has_node(name) { fail Problem.name_taken }
}

// `/` and `#` separate the parts of an update's identifier. A comma or a no-break space doesn't end
// a word, but would make one name look like two.
fn check_name(name: Str) {
  if bad_char_in(name) is some(problem) { fail problem }
  if name.chars.any(c => c is '/' | '#' | ',' or c.is_space()) { fail Problem.bad_name }
}

// Finds the first character that can't be seen, or that wouldn't be printed as it was typed. That
// also explains why a name that looks right isn't known.
fn bad_char_in(name: Str) -> Problem? {
  bad = try name.chars.first_where(c => c.is_unsafe_to_print() or unicode.is_default_ignorable(c))
  :bad_char(bad)
}

fn Script.parse_write(self, line: Str) -> Action {
  ["write", author, case, _, ..] = line.words().list() else fail Problem.no_text
  @check_device_and_case(author, case)
  :write(author, case, text_after(line, ["write", author, case]), none)
}

fn Script.parse_reply(self, line: Str) -> Action {
  ["reply", author, case, "to", id, _, ..] = line.words().list() else fail Problem.bad_reply
  @check_device_and_case(author, case)
  text = text_after(line, ["reply", author, case, "to", id])
  :write(author, case, text, Box.of(@parse_id(id)))
}

// The rest of a line that begins with these words, with its own spacing.
fn text_after(line: Str, words: [Str]) -> Text {
  var text = line
  for word in words { text = text.trim_prefix(word).trim_start() }
  plain_text(text)
}

// Pasted text often has tabs and direction marks, which would print as U+FFFD.
fn plain_text(text: Str) -> Text {
  var plain = text.replace("\t", " ")
  for mark in direction_marks {
    if plain.contains(mark) { plain = plain.replace(mark, "") }
  }

  plain
}

fn Script.check_device_and_case(self, device: Str, case: Str) {
  if @plan.member(device) is none { fail bad_char_in(device) else :unknown_device }
  if not @plan.staff.any(member => member.cases.has(case)) {
    fail bad_char_in(case) else :unknown_case
  }
}

fn Script.parse_action(self, words: [Str]) -> Action {
  match words {
    [verb, device, case] if verb is "bar" | "admit" => {
      @check_device_and_case(device, case)
      :change_wall(device, if verb == "bar" { :bar(case) } else { :admit(case) })
    }
    ["run", ticks] => :run(parse_ticks(ticks))
    ["faults", ..] => :set_faults(parse_faults(words[1..]))
    ["cut", one, other] => {
      if not @plan.are_linked(@node(one), @node(other)) { fail Problem.not_linked }
      :block(:between(one, other))
    }
    ["lose", id, "to", node] => :block(:update_to(@parse_id(id), @node(node)))
    ["heal"] => :heal
    ["crash", node] => :crash(@node(node))
    ["restart", node] => :restart(@node(node))
    ["settle"] => :settle
    else => fail Problem.unknown_command
  }
}

fn Script.node(self, name: Str) -> Text {
  if not @plan.has_node(name) { fail bad_char_in(name) else :unknown_node }
  name
}

fn Script.parse_id(self, word: Str) -> UpdateId {
  (case, some(rest)) = word.cut('/') else fail Problem.bad_id
  (author, some(digits)) = rest.cut('#') else fail Problem.bad_id
  number = digits.to_int() else fail Problem.bad_id
  if number < 1 { fail Problem.bad_id }
  @check_device_and_case(author, case)
  UpdateId { case, author, number }
}

fn parse_faults(words: [Str]) -> Faults {
  var faults = Faults {}
  for pair in words.chunks(2) {
    match pair {
      ["loss", rate] => faults.loss = parse_percent(rate)
      ["repeat", rate] => faults.repeat = parse_percent(rate)
      ["crash", rate] => faults.crash = parse_percent(rate)
      ["delay", ticks] => faults.delay = parse_ticks(ticks)
      else => fail Problem.bad_fault
    }
  }

  faults
}

fn parse_ticks(word: Str) -> Size {
  number = word.to_int() else fail Problem.bad_ticks
  Size.of(number) else fail Problem.bad_ticks
}

fn parse_percent(word: Str) -> Percent {
  number = word.trim_suffix("%").to_int() else fail Problem.bad_percent
  Percent.of(number) else fail Problem.bad_percent
}
