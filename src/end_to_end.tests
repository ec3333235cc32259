// Helpers for the tests that run the whole command on a simulated machine.
import server/scenarios { CommandResult, run_command }
import ./main

pub const ann_and_cal = """
  relay north
  device ann at north sees checklist harbor
  device cal at north sees checklist
  """

pub const two_relays = """
  relay north
  relay south
  device ann at north sees checklist harbor
  device eve at north sees checklist
  device cal at south sees checklist
  """

pub fn with_tool(scene: fn()) { scenarios.run(main.main, autostart: false, scene) }

// Runs the script that declares this office, and then has these steps. A step may be several lines.
pub fn result_of(office: Str, steps: [Str], options: Str = "") -> CommandResult {
  run_command("run - {options}", input: "{office}\n{steps.join("\n")}")
}

// What such a script prints. It has to run without a mistake.
pub fn output_of(office: Str, steps: [Str], options: Str = "") -> Text {
  played = result_of(office, steps, options)
  expect played.exit_code == 0
  played.stdout
}

// The result of a script with a mistake, of which nothing is run.
pub fn mistake(line: Int, problem: Str) -> CommandResult {
  CommandResult { exit_code: 1, stderr: "walls: line {line}: {problem}\n" }
}

pub fn writes(author: Str, case: Str, count: Int) -> Text {
  "write {author} {case} Hi\n".repeat(count)
}

// The rows under a title in a device's part of the last report, with single spaces between words.
pub fn rows_of(device: Str, output: Str, title: Str) -> List<Text> {
  part = output.split_text("\n\n{device} at ").last() else panic("there's a report")
  var rows = List<Text>(), section = ""
  for line in part.cut_text("\n\n").0.lines()[1..] {
    if not line[..12].is_blank() { section = line[..12].trim() }
    if section == title { rows.push(line[12..].words().list().join(" ")) }
  }

  rows
}

pub fn applied_by(device: Str, output: Str) -> List<Text> {
  rows_of(device, output, "applied").map(row => "{row.cut(' ').0}")
}

// Every character in one of Unicode's 17 planes.
pub fn chars_in(plane: Int) -> List<Char> {
  List.filled_by(0x10000, at => u32(plane * 0x10000 + at)).filter_map(code => Char.of(code))
}
