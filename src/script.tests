const header = """
  relay north
  relay south
  device ann at north sees checklist harbor
  device cal at south sees checklist
  """

fn step_of(line: Str) -> Step { parse("{header}\n{line}").steps[0] }

fn problem_of(lines: Str) -> Problem? {
  _ = parse("{header}\n{lines}") catch bad { return bad.problem }
  none
}

test "declarations make the plan, and comments and blank lines are skipped" {
  staff: List<Member> = [
    Member { name: "ann", relay: "north", cases: ["checklist", "harbor"] },
    Member { name: "cal", relay: "south", cases: ["checklist"] },
  ]
  expect parse("# An office\r\n\n{header}\n  # Done")
    == Script { plan: Plan { relays: ["north", "south"], staff } }
}

// The proofs of the walls start from the plan, so they can't catch a mistake here.
test "a device sees just the cases on its own line, however they're named" {
  (words, cases): (Str, List<Text>) = each(
    ("", []),
    ("harbor harbor", ["harbor"]),
    ("Harbor harbor2", ["Harbor", "harbor2"]),
    ("sees\tnorth  bo", ["sees", "north", "bo"]),
  )
  staff = parse("{header}\ndevice bo at north sees {words}").plan.staff
  expect staff == parse(header).plan.staff + [Member { name: "bo", relay: "north", cases }]
}

// Every way to write a word in small letters and capitals.
fn spellings(word: Str) -> List<Text> {
  if word.is_empty() { return [""] }
  spellings(word[1..]).flat_map(rest => [word[..1] + rest, word[..1].upper_ascii() + rest])
}

test "a list of cases is refused just if one of its words excludes, wherever that stands" {
  word = each("except", "but", "not", "without")
  (before, after) = each(("", ""), ("", "harbor"), ("all", "harbor"), ("all harbor", ""))
  for spelling in spellings(word) {
    expect reading_of("device bo at north sees {before} {spelling} {after}") is none
    expect reading_of("relay {spelling}") is not none
    expect reading_of("device {spelling} at north sees") is not none

    for case in ["{spelling}s", "k{spelling}", "{spelling}-guilty", "{spelling[1..]}"] {
      staff = parse("{header}\ndevice bo at north sees {before} {case} {after}").plan.staff
      expect staff[2].cases.has(case)
    }
  }
}

const sample_lines: List<Text> = [
  "# Cal is barred from Harbor",
  "relay east",
  "device bo at north sees checklist",
  "device dee at south sees harbor",
  "write ann checklist Hello",
  "write ann harbor Secret",
  "faults",
  "settle",
]

fn reading_of(lines: Str) -> Script? {
  parse("{header}\n{lines}") catch _ { none }
}

// These are all of the breaks that Unicode says end a line.
test "lines are never run together, whichever break is between them" {
  first = sample_lines[each(0..sample_lines.size)]
  second = sample_lines[each(0..sample_lines.size)]
  line_break = each("\r\n", "\r", "\u{b}", "\u{c}", "\u{85}", "\u{2028}", "\u{2029}")
  reading = reading_of("{first}{line_break}{second}")
  is_refused = reading is none and line_break != "\r\n"
  expect is_refused or reading == reading_of("{first}\n{second}")
}

test "words are never run together, whichever space is beside a name" {
  spaces = List
    .filled_by(0x10000, code => u32(code))
    .filter_map(code => Char.of(code))
    .filter(c => c.is_space() and c != '\n')
  (before, after) = each(
    ("relay ", "east"),
    ("device bo", " at north sees checklist"),
    ("device bo at north sees checklist", "harbor"),
    ("device bo at north sees checklist", ""),
    ("write ann checklist", "Hello there"),
    ("reply ann checklist to harbor/ann#1", "2 of them"),
  )
  for space in spaces {
    reading = reading_of("{before}{space}{after}")
    expect reading is none or reading == reading_of("{before} {after}")
  }
}

test "a comma never becomes part of a name, wherever it's typed" {
  line = sample_lines[each(0..sample_lines.size)]
  comma = each(",", ", ", " , ")
  for at in 0..=line.size {
    script = reading_of("{line[..at]}{comma}{line[at..]}") else continue
    names = script.plan.relays + script.plan.staff.flat_map(member => member.cases + [member.name])
    expect not names.any(name => name.has(','))
  }
}

// The control characters, and Default_Ignorable_Code_Point as Unicode's own list gives it.
const unseen_ranges: List<(Int, Int)> = [
  (0, 0x1f),
  (0x7f, 0x9f),
  (0xad, 0xad),
  (0x34f, 0x34f),
  (0x61c, 0x61c),
  (0x115f, 0x1160),
  (0x17b4, 0x17b5),
  (0x180b, 0x180f),
  (0x200b, 0x200f),
  (0x202a, 0x202e),
  (0x2060, 0x206f),
  (0x3164, 0x3164),
  (0xfe00, 0xfe0f),
  (0xfeff, 0xfeff),
  (0xffa0, 0xffa0),
  (0xfff0, 0xfff8),
  (0x1bca0, 0x1bca3),
  (0x1d173, 0x1d17a),
  (0xe0000, 0xe0fff),
]

test "a name may have any character that can be seen and printed, but for the separators" {
  var misjudged = List<Text>()
  for code in 0..0x110000 {
    c = Char.of(u32(code)) else continue
    is_refused = unseen_ranges.any(((first, last)) => first <= code <= last)
      or 0x10fe80 <= code <= 0x10feff  // Stet prints each of these as U+FFFD.
      or c is '/' | '#' | ','
      or c.is_space()
    reading: Script? = parse("relay a{c}b") catch _ { none }
    if (reading is none) != is_refused { misjudged.push(code.hex(4)) }
  }

  expect misjudged == []
}

test "names that only look alike stay different" {
  staff = parse("{header}\ndevice bo at north sees Pe\u{f1}a Pen\u{303}a").plan.staff
  expect staff[2].cases == ["Pe\u{f1}a", "Pen\u{303}a"]
}

test step_of {
  "write  ann\tharbor  harbor #2,  at 9 " => :act(:write("ann", "harbor", "harbor #2,  at 9", none))
  "bar cal harbor"                        => :act(:change_wall("cal", :bar("harbor")))
  "admit cal harbor"                      => :act(:change_wall("cal", :admit("harbor")))
  "run 12"                                => :act(:run(12))
  "cut north south"                       => :act(:block(:between("north", "south")))
  "cut north ann"                         => :act(:block(:between("north", "ann")))
  "cut cal south"                         => :act(:block(:between("cal", "south")))
  "heal"                                  => :act(:heal)
  "crash south"                           => :act(:crash("south"))
  "restart cal"                           => :act(:restart("cal"))
  "settle"                                => :act(:settle)
  "show"                                  => :show
}

test "a fault that isn't listed is turned off" {
  expect step_of("faults") == :act(:set_faults(Faults {}))
  expect step_of("faults loss 20% delay 3") == :act(:set_faults(Faults { loss: 20, delay: 3 }))
  expect step_of("faults crash 1 repeat 9%") == :act(:set_faults(Faults { crash: 1, repeat: 9 }))
}

test "an identifier is read as it's printed" {
  id = UpdateId { case: "harbor", author: "ann", number: 12 }
  expect step_of("lose {id} to south") == :act(:block(:update_to(id, "south")))
}

test "a reply's text is all that follows the update that it names" {
  re = Box.of(UpdateId { case: "checklist", author: "cal", number: 1 })
  text = each("Yes", "to harbor/ann#2,  at 9", "checklist/cal#1", "2")
  expect step_of("reply  ann\tharbor to  checklist/cal#1  {text} ")
    == :act(:write("ann", "harbor", text, re))
}

test "a write has no mark, whatever its text says" {
  text = each("to checklist/cal#1 Yes", "re checklist/cal#1: Yes")
  expect step_of("write ann harbor {text}") == :act(:write("ann", "harbor", text, none))
}

test problem_of {
  "dance"                                => :unknown_command
  "heal now"                             => :unknown_command
  "run 1\nrelay east"                    => :late_node
  "relay a/b"                            => :bad_name
  "device bo at north sees case#1"       => :bad_name
  "device bo at north sees a\u{a0}b"     => :bad_name
  "relay ann"                            => :name_taken
  "device north at south sees checklist" => :name_taken
  "device bo at ann sees checklist"      => :unknown_relay
  "write north checklist Hi"             => :unknown_device
  "write ann orchard Hi"                 => :unknown_case
  "write ann checklist"                  => :no_text
  "crash bo"                             => :unknown_node
  "cut ann south"                        => :not_linked
  "cut ann cal"                          => :not_linked
  "cut north north"                      => :not_linked
  "lose harbor/ann to cal"               => :bad_id
  "lose harbor/ann#0 to cal"             => :bad_id
  "lose ann#1 to cal"                    => :bad_id
  "lose harbor/ann#one to cal"           => :bad_id
  "lose harbor/bo#1 to cal"              => :unknown_device
  "run -1"                               => :bad_ticks
  "run 99999999999999999999"             => :bad_ticks
  "faults loss 101%"                     => :bad_percent
  "faults loss some"                     => :bad_percent
  "faults loss"                          => :bad_fault
}

expect parse("relay north\n\nrelay north") fails BadLine { number: 3, problem: :name_taken }
expect parse("\u{feff}relay north").plan.relays == ["north"]
