// Reads a script, which sets up an office and then says what happens in it. README.md has the
// commands. Every name is checked as it's read, so a script that parses can be run to its end.
import ./mistakes { BadLine, Problem }
import ./names { check_known }
import ./network { Faults, Percent }
import ./office { Action }
import ./plan { Member, Plan }
import ./printing { plain_text }
import ./update { UpdateId }

const byte_order_mark = "\u{feff}"  // Some editors begin a file with this.

pub type Step = act(Action) | show
pub data Script { plan: Plan = Plan {}, steps: List<Step> = [] }

pub fn parse(text: Str) -> Script {
  claim if succeeds { result.plan.is_valid() }

  var script = Script {}
  for index, raw_line in text.trim_prefix(byte_order_mark).lines() {
    script.add_line(raw_line.trim()) catch problem { fail BadLine { number: index + 1, problem } }
  }

  script
}

fn Script.add_line(edit self, line: Str) {
  claim if (old @plan).is_valid() { @plan.is_valid() }

  if has_line_break(line) { fail Problem.stray_break }
  if line.is_empty() or line.starts_with("#") { return }

  words = line.words().list()
  match words {
    ["relay", name] => {
      @check_new_node(name)
      @plan.relays.push(name)
    }
    ["device", name, "at", relay, "sees", ..] => @add_device(name, relay, words[5..])
    ["show"] => @steps.push(:show)
    ["write", ..] => @steps.push(:act(@parse_write(line)))
    ["reply", ..] => @steps.push(:act(@parse_reply(line)))
    else => @steps.push(:act(@parse_action(words)))
  }
}

// Editors disagree on whether these end a line, so neither reading is safe, even in a comment.
fn has_line_break(line: Str) -> Bool {
  line.chars.any(c => c is '\r' | '\u{b}' | '\u{c}' | '\u{85}' | '\u{2028}' | '\u{2029}')
}

fn Script.add_device(edit self, name: Str, relay: Str, case_names: [Str]) {
  @check_new_node(name)
  check_known(@plan, :relay, relay)

  var cases = List<Text>()
  for case in case_names {
    names.check_granted_case(case)
    cases.push_unique(case)
  }

  @plan.staff.push(Member { name, relay, cases })
}

fn Script.check_new_node(self, name: Str) {
  if not @steps.is_empty() { fail Problem.late_node }
  names.check_new_node(@plan, name)
}

fn Script.parse_write(self, line: Str) -> Action {
  ["write", author, case, _, ..] = line.words().list() else fail Problem.no_text
  @check_device_and_case(author, case)
  :write(author, case, text_after(line, ["write", author, case]), none)
}

fn Script.parse_reply(self, line: Str) -> Action {
  ["reply", author, case, "to", id, _, ..] = line.words().list() else fail Problem.bad_reply
  @check_device_and_case(author, case)
  text = text_after(line, ["reply", author, case, "to", id])
  :write(author, case, text, Box.of(@parse_id(id)))
}

// The rest of a line that begins with these words, with its own spacing.
fn text_after(line: Str, words: [Str]) -> Text {
  var text = line
  for word in words { text = text.trim_prefix(word).trim_start() }
  plain_text(text)
}

fn Script.check_device_and_case(self, device: Str, case: Str) {
  check_known(@plan, :device, device)
  check_known(@plan, :case, case)
}

fn Script.parse_action(self, words: [Str]) -> Action {
  match words {
    [verb, device, case] if verb is "bar" | "admit" => {
      @check_device_and_case(device, case)
      :change_wall(device, if verb == "bar" { :bar(case) } else { :admit(case) })
    }
    ["run", ticks] => :run(parse_ticks(ticks))
    ["faults", ..] => :set_faults(parse_faults(words[1..]))
    ["cut", one, other] => {
      if not @plan.are_linked(@node(one), @node(other)) { fail Problem.not_linked }
      :block(:between(one, other))
    }
    ["lose", id, "to", node] => :block(:update_to(@parse_id(id), @node(node)))
    ["heal"] => :heal
    ["crash", node] => :crash(@node(node))
    ["restart", node] => :restart(@node(node))
    ["settle"] => :settle
    else => fail Problem.unknown_command
  }
}

fn Script.node(self, name: Str) -> Text {
  check_known(@plan, :node, name)
  name
}

fn Script.parse_id(self, word: Str) -> UpdateId {
  (case, some(rest)) = word.cut('/') else fail Problem.bad_id
  (author, some(digits)) = rest.cut('#') else fail Problem.bad_id
  number = digits.to_int() else fail Problem.bad_id
  if number < 1 { fail Problem.bad_id }
  @check_device_and_case(author, case)
  UpdateId { case, author, number }
}

fn parse_faults(words: [Str]) -> Faults {
  var faults = Faults {}
  for pair in words.chunks(2) {
    match pair {
      ["loss", rate] => faults.loss = parse_percent(rate)
      ["repeat", rate] => faults.repeat = parse_percent(rate)
      ["crash", rate] => faults.crash = parse_percent(rate)
      ["delay", ticks] => faults.delay = parse_ticks(ticks)
      else => fail Problem.bad_fault
    }
  }

  faults
}

fn parse_ticks(word: Str) -> Size {
  number = word.to_int() else fail Problem.bad_ticks
  Size.of(number) else fail Problem.bad_ticks
}

fn parse_percent(word: Str) -> Percent {
  number = word.trim_suffix("%").to_int() else fail Problem.bad_percent
  Percent.of(number) else fail Problem.bad_percent
}
