// The rules for the names of relays, devices and cases. Each name in a script goes through one of
// the three public checks here, so any command explains a character that can't be seen.
import unicode
import ./mistakes { Problem }
import ./plan { Plan }
import ./printing { prints_as_typed }

// As cases, these would let a device into the very case that the line was meant to keep it out of.
const excluding_words: List<Text> = ["except", "but", "not", "without"]

// What a command expects a name to stand for. A node is a relay or a device.
pub type Kind = relay | device | node | case

// Checks a name that has to have been declared.
pub fn check_known(plan: Plan, kind: Kind, name: Str) {
  (is_known, problem): (Bool, Problem) = match kind {
    :relay => (plan.relays.has(name), :unknown_relay)
    :device => (plan.member(name) is not none, :unknown_device)
    :node => (plan.has_node(name), :unknown_node)
    :case => (plan.staff.any(member => member.cases.has(name)), :unknown_case)
  }

  if is_known { return }

  check_printable(name)  // This may be why a name that looks right isn't known.
  fail problem
}

pub fn check_new_node(plan: Plan, name: Str) {
  check_spelling(name)
  if plan.has_node(name) { fail Problem.name_taken }
}

// Checks a word after `sees`.
pub fn check_granted_case(name: Str) {
  check_spelling(name)
  if excluding_words.any(word => name.equals_no_case_ascii(word)) { fail Problem.excluding_word }
}

// `/` and `#` separate the parts of an update's identifier. A comma or a no-break space doesn't end
// a word, but would make one name look like two.
fn check_spelling(name: Str) {
  check_printable(name)
  if name.chars.any(c => c is '/' | '#' | ',' or c.is_space()) { fail Problem.bad_name }
}

// Fails with the first character that can't be seen, or that wouldn't be printed as it was typed.
fn check_printable(name: Str) {
  for c in name.chars {
    if not prints_as_typed(c) or unicode.is_default_ignorable(c) { fail Problem.bad_char(c) }
  }
}
