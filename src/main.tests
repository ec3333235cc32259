import server/scenarios { CommandResult, run_command }
import ./end_to_end {
  applied_by, chars_in, mistake, output_of, result_of, rows_of, with_tool, writes,
}

const hidden_note: [u8] = embed "../examples/hidden-note.walls"
const hidden_note_output: [u8] = embed "../examples/hidden-note.out"
const two_offices: [u8] = embed "../examples/two-offices.walls"
const two_offices_trace: [u8] = embed "../examples/two-offices.out"

const pair = "relay hub\ndevice ann at hub sees list\ndevice bo at hub sees list"

test "the spec's example shows a device waiting, and then caught up" with scenarios {
  with_tool(() => {
    scenarios.write_file("office", hidden_note)
    expect run_command("run office") == CommandResult { stdout: hidden_note_output.utf8_lossy() }
  })
}

test "a trace shows each write, message and crash" with scenarios {
  with_tool(() => {
    scenarios.write_file("office", two_offices)
    expect run_command("run office --trace")
      == CommandResult { stdout: two_offices_trace.utf8_lossy() }
  })
}

test "a refused write is printed even without a trace" with scenarios {
  with_tool(() => {
    output = output_of(pair, ["crash bo", "write bo list Hi"])
    expect output.starts_with("   0  bo can't write in list: the device is down\n== Tick 0 ==")
  })
}

test "the report shows repeats, a node that's down, and a relay that's waiting" with scenarios {
  steps = """
    faults repeat 100%
    lose list/ann#2 to hub
    write ann list One
    write ann list Two
    write ann list Three
    run 4
    crash bo
    show
    """
  stdout = """
    == Tick 4 ==
    relay hub has applied 1 update
      waiting   list/ann#3  for list/ann#2

    ann at hub sees list
      received  nothing
      applied   list/ann#1  One
                list/ann#2  Two
                list/ann#3  Three
      waiting   nothing

    bo (down) at hub sees list
      received  list/ann#1  after nothing (2 copies)
      applied   list/ann#1  One
      waiting   nothing
    """
  with_tool(() => expect result_of(pair, [steps]) == CommandResult { stdout: stdout + "\n\n" })
}

test "a seed repeats its run, and another seed gives another" with scenarios {
  steps = "faults loss 40% repeat 40% delay 5\n" + "write ann list Hi\nrun 9\n".repeat(9)
  with_tool(() => {
    first = result_of(pair, [steps], "--seed 7")
    expect result_of(pair, [steps], "--seed 7") == first
    expect result_of(pair, [steps], "--seed 8") != first
  })
}

test "a script can't put control characters on the terminal" with scenarios {
  with_tool(() => {
    output = output_of("relay hub\ndevice josé at hub sees list", ["write josé list \u{1b}[2J"])
    expect output.contains("list/josé#1") and not output.contains("\u{1b}")
  })
}

test "a script that's wrong or missing is reported, and nothing is run" with scenarios {
  with_tool(() => {
    expect result_of(pair, ["show", "crash cal"]) == mistake(5, "no relay or device has that name")
    expect run_command("run gone")
      == CommandResult { exit_code: 2, stderr: "walls: \"gone\": no such file or folder\n" }

    scenarios.write_file("binary", [0xff])
    expect run_command("run binary")
      == CommandResult { exit_code: 1, stderr: "walls: the script isn't UTF-8\n" }
  })
}

test "a stray carriage return doesn't take a secret past a wall" with scenarios {
  office = "relay hub\ndevice ann at hub sees list harbor"
  (line, rest) = each(
    (3, "\rdevice bo at hub sees harbor\nwrite ann harbor Secret\nsettle"),
    (4, "\nwrite ann list Hello\rwrite ann harbor Secret\nsettle"),
  )
  with_tool(() => {
    expect result_of(office, ["device cal at hub sees list{rest}"])
      == mistake(line, "a line has to end with LF or CR LF")
  })
}

test "a device that sees no case is sent nothing at all" with scenarios {
  with_tool(() => {
    output = output_of(pair, ["device cal at hub sees", "write ann list Hi", "settle"], "--trace")
    expect output.contains("hub -> bo") and not output.contains("-> cal")
    expect output.contains("cal at hub sees nothing\n  received  nothing\n")
  })
}

test "a wrong option exits with 2, and nothing is run" with scenarios {
  with_tool(() => {
    refused = run_command(each("run - --seed many", "generate --loss 101", "generate --relays 0"))
    expect refused.exit_code == 2 and refused.stdout.is_empty()
  })
}

const two_relays = """
  relay north
  relay south
  device ann at north sees checklist harbor
  device eve at north sees checklist
  device cal at south sees checklist
  """

test "a name with a comma is refused, and nothing is run" with scenarios {
  line = each(
    "device dee at south sees checklist, harbor",
    "device dee at south sees checklist,harbor",
    "device dee at south sees checklist , harbor",
    "device dee,fay at south sees checklist",
    "relay east,",
  )
  with_tool(() => {
    expect result_of(two_relays, [line])
      == mistake(6, "a name can't contain /, #, a comma or any kind of space")
  })
}

test "a comment or an update's text may have commas" with scenarios {
  lines = """
    device ann at north sees checklist
    # Ann, alone
    write ann checklist Call the clerk, then the judge
    """
  with_tool(() => {
    output = output_of("relay north", [lines])
    expect output.contains("  applied   checklist/ann#1  Call the clerk, then the judge\n")
  })
}

const lose_first_note = "lose harbor/ann#1 to south\n"
const eve_writes_later = "run 10\nwrite eve checklist Call the clerk\nrun 4\n"

test "updates that are stuck between relays don't hold up an unrelated one" with scenarios {
  stuck = each(
    writes("ann", "harbor", 32),
    "lose checklist/ann#1 to eve\n" + writes("ann", "harbor", 1) + writes("ann", "checklist", 40),
  )
  with_tool(() => {
    output = output_of(two_relays, [lose_first_note + stuck + eve_writes_later])
    expect rows_of("cal", output, "received") == ["checklist/eve#1 after nothing"]
    expect rows_of("cal", output, "applied") == ["checklist/eve#1 Call the clerk"]
    expect rows_of("cal", output, "waiting") == ["nothing"]
    expect output.contains("relay south has applied 1 update\n")
  })
}

test "updates that are stuck on the way to a device don't hold up an unrelated one" with scenarios {
  losses = "lose checklist/ann#1 to cal\nlose checklist/ann#1 to eve\n"
  with_tool(() => {
    output = output_of(two_relays, [losses + writes("ann", "checklist", 40) + eve_writes_later])
    expect rows_of("cal", output, "applied") == ["checklist/eve#1 Call the clerk"]
    expect rows_of("cal", output, "waiting")
      == List.filled_by(31, at => "checklist/ann#{at + 2} for checklist/ann#{at + 1}")
  })
}

test "unrelated updates pass stuck ones after a crash too" with scenarios {
  steps = lose_first_note
    + writes("ann", "harbor", 100)
    + "run 20\n"
    + writes("eve", "checklist", 40)
    + "run 2\ncrash north\nrun 3\nrestart north\nrun 300\n"
  (ending, at_south) = each(("", 40), ("settle", 140))
  with_tool(() => {
    output = output_of(two_relays, [steps + ending])
    expect rows_of("cal", output, "applied")
      == List.filled_by(40, at => "checklist/eve#{at + 1} Hi")
    expect output.contains("relay south has applied {at_south} updates\n")
  })
}

test "a relay that's down is sent only an author's 32 oldest updates" with scenarios {
  with_tool(() => {
    output =
      output_of(two_relays, ["crash south", writes("ann", "harbor", 1000), "run 200"], "--trace")
    sent = output.lines().filter_map(line => line.cut_text("north -> south: ").1)
    expect Set.of(sent.map(message => "{message.cut(' ').0}"))
      == Set.of(List.filled_by(32, at => "harbor/ann#{at + 1}"))
  })
}

test "a relay waits for an update's hidden ancestor, and its report says so" with scenarios {
  steps = lose_first_note + writes("ann", "harbor", 1) + writes("ann", "checklist", 1) + "run 20\n"
  with_tool(() => {
    stuck = output_of(two_relays, [steps])
    expect stuck.contains(
      "south has applied 0 updates\n  waiting   checklist/ann#1  for harbor/ann#1\n"
    )
    expect rows_of("cal", stuck, "received") == ["nothing"]

    settled = output_of(two_relays, [steps + "settle"])
    expect rows_of("cal", settled, "received") == ["checklist/ann#1 after nothing"]
    expect rows_of("cal", settled, "applied") == ["checklist/ann#1 Hi"]
  })
}

const one_relay = """
  relay north
  device ann at north sees checklist harbor
  device cal at north sees checklist harbor
  device dee at north sees checklist
  device eve at north sees checklist
  """

test "after a bar, nothing that names the case arrives, even if it was on its way" with scenarios {
  steps = ["write ann harbor Hi", "write ann checklist Hi", "run 2", "bar cal harbor", "settle"]
  with_tool(() => {
    output = output_of(one_relay, steps, each("", "--trace"))
    expect output.contains("   2  cal is barred from harbor\n")
    expect rows_of("cal", output, "received") == ["checklist/ann#1 after nothing"]
    expect applied_by("cal", output) == ["checklist/ann#1"] and not output.contains("sealed")
  })
}

test "a barred device stops waiting for the case, but not for what's behind it" with scenarios {
  steps = "lose checklist/ann#1 to cal\nlose harbor/ann#1 to cal\n"
    + "write ann checklist Hi\nwrite ann harbor Hi\n".repeat(2)
    + "run 5"
  with_tool(() => {
    expect rows_of("cal", output_of(one_relay, [steps]), "waiting")
      == ["checklist/ann#2 for harbor/ann#1", "harbor/ann#2 for checklist/ann#2"]
    expect rows_of("cal", output_of(one_relay, [steps, "bar cal harbor", "show"]), "waiting")
      == ["nothing"]

    later = output_of(one_relay, [steps, "bar cal harbor", "run 20"])
    expect applied_by("cal", later) == ["nothing"]
    expect rows_of("cal", later, "waiting") == ["checklist/ann#2 for checklist/ann#1"]

    settled = output_of(one_relay, [steps, "bar cal harbor", "run 20", "settle"])
    expect applied_by("cal", settled) == ["checklist/ann#1", "checklist/ann#2"]
    expect not settled.contains("sealed")
  })
}

test "a bar leaves a waiting update that doesn't name the case" with scenarios {
  steps = ["lose checklist/ann#1 to cal", writes("ann", "checklist", 2), "run 5", "bar cal harbor"]
  with_tool(() => {
    expect rows_of("cal", output_of(one_relay, steps), "waiting")
      == ["checklist/ann#2 for checklist/ann#1"]
  })
}

test "writes that hadn't left a barred device get out, and then all is silent" with scenarios {
  steps = "cut north cal\n"
    + writes("cal", "harbor", 40)
    + "write cal checklist Hi\nrun 5\nbar cal harbor\ncrash cal\nsettle\nrun 20"
  notes = List.filled_by(40, at => "harbor/cal#{at + 1}")
  with_tool(() => {
    output = output_of(one_relay, [steps], "--trace")
    expect applied_by("ann", output) == notes + ["checklist/cal#1"]
    for device in ["cal", "dee", "eve"] { expect applied_by(device, output) == ["checklist/cal#1"] }
    expect rows_of("cal", output, "sealed") == notes
    expect not output.lines().any(line => line.contains("-> cal") and line.contains("harbor"))
    expect output.contains("north -> cal: ack your first 32 writes\n")

    longer = output_of(one_relay, [steps, "run 20"], "--trace")
    expect longer.cut_text("== Tick").0 == output.cut_text("== Tick").0
  })
}

test "a barred device's later writes still follow its sealed ones" with scenarios {
  steps = """
    lose harbor/cal#1 to ann
    write cal harbor Hi
    run 10
    bar cal harbor
    write cal checklist Hi
    run 20
    """
  with_tool(() => {
    output = output_of(one_relay, [steps])
    expect applied_by("dee", output) == ["checklist/cal#1"]
    expect applied_by("ann", output) == ["nothing"]
    expect rows_of("ann", output, "waiting") == ["checklist/cal#1 for harbor/cal#1"]
  })
}

test "a case is handed over from one device to another" with scenarios {
  steps = """
    write ann harbor One
    run 10
    bar cal harbor
    admit dee harbor
    write cal harbor Refused
    write ann harbor Two
    settle
    """
  beginning = """
      10  cal is barred from harbor
      10  dee is admitted to harbor
      10  cal can't write in harbor: it's behind a wall
    == Tick
    """
  cal_and_dee = """
    cal at north sees checklist
      received  harbor/ann#1  after nothing
      applied   nothing
      sealed    harbor/ann#1
      waiting   nothing

    dee at north sees checklist, harbor
    """
  with_tool(() => {
    output = output_of(one_relay, [steps])
    expect output.starts_with(beginning) and output.contains("\n{cal_and_dee}\n")
    expect rows_of("dee", output, "applied") == ["harbor/ann#1 One", "harbor/ann#2 Two"]
  })
}

test "an admitted device waits for history that's behind what it has applied" with scenarios {
  steps = """
    cut north eve
    write eve checklist Hi
    write ann harbor Hi
    write ann checklist Hi
    run 10
    heal
    lose harbor/ann#1 to dee
    admit dee harbor
    write dee harbor Hi
    write ann checklist Hi
    run 30
    """
  at_first: List<Text> = ["checklist/ann#1", "harbor/dee#1", "checklist/eve#1"]
  with_tool(() => {
    stuck = output_of(one_relay, [steps])
    expect applied_by("dee", stuck) == at_first
    expect rows_of("dee", stuck, "waiting") == ["checklist/ann#2 for harbor/ann#1"]
    expect applied_by("dee", output_of(one_relay, [steps, "settle"]))
      == at_first + ["harbor/ann#1", "checklist/ann#2"]
  })
}

test "an update that was on its way or waiting at an admit waits for the new case" with scenarios {
  steps = """
    lose harbor/ann#1 to dee
    write ann checklist Hi
    write ann harbor Hi
    write ann checklist Hi
    """
  pause = each("run 2", "lose checklist/ann#1 to dee\nrun 5\nheal\nlose harbor/ann#1 to dee")
  with_tool(() => {
    output = output_of(one_relay, [steps, pause, "admit dee harbor", "run 20"])
    expect applied_by("dee", output) == ["checklist/ann#1"]
    expect rows_of("dee", output, "waiting") == ["checklist/ann#2 for harbor/ann#1"]
  })
}

test "a device that's let back in has its sealed updates again, in their places" with scenarios {
  out = """
    write cal harbor One
    write cal checklist Two
    settle
    crash north
    bar cal harbor
    restart north
    write ann harbor Three
    settle
    """
  back_in = "crash cal\nadmit cal harbor\nsettle\nwrite cal harbor Four\nsettle"
  with_tool(() => {
    barred = output_of(one_relay, [out])
    expect applied_by("cal", barred) == ["checklist/cal#1"]
    expect rows_of("cal", barred, "sealed") == ["harbor/cal#1"]
    expect rows_of("cal", barred, "received") == ["nothing"]

    admitted = output_of(one_relay, [out, back_in])
    expect rows_of("cal", admitted, "applied")
      == ["harbor/cal#1 One", "checklist/cal#1 Two", "harbor/ann#1 Three", "harbor/cal#2 Four"]
    expect not admitted.contains("sealed")
  })
}

test "a bar or an admit that changes no wall changes nothing else" with scenarios {
  before = each("", "write ann harbor Hi\nwrite ann checklist Hi\nrun 2")
  after = each("", "settle")
  options = each("", "--trace")
  with_tool(() => {
    expect output_of(one_relay, [before, "bar dee harbor", "admit cal harbor", after], options)
      == output_of(one_relay, [before, after], options)
  })
}

test "a change of walls that's miswritten is refused, and nothing is run" with scenarios {
  (line, problem) = each(
    ("bar cal harbour", "no device sees that case"),
    ("admit dee orchard", "no device sees that case"),
    ("bar north harbor", "no device has that name"),
    ("admit zed harbor", "no device has that name"),
    ("bar cal", "this isn't a command, or its words are wrong"),
    ("bar cal harbor checklist", "this isn't a command, or its words are wrong"),
  )
  with_tool(() => expect result_of(one_relay, [line]) == mistake(6, problem))
}

const three_readers = """
  relay north
  relay south
  device ann at north sees checklist harbor
  device bo at north sees checklist harbor
  device dee at south sees checklist harbor
  """

const question = "write ann checklist Who calls the clerk?"
const answer = "reply bo checklist to checklist/ann#1 I will"

test "a reply says which of two questions it answers" with scenarios {
  steps = [question, "write ann checklist Who books the room?", "run 10", answer, "settle"]
  traced = [
    "  10  bo writes checklist/bo#1 re checklist/ann#1 after checklist/ann#2: I will",
    "  12  bo -> north: checklist/bo#1 re checklist/ann#1 after checklist/ann#2",
    "  13  north -> south: checklist/bo#1 re checklist/ann#1 after checklist/ann#2",
    "  14  south -> dee: checklist/bo#1 re checklist/ann#1 after checklist/ann#2",
    "  14  dee applies checklist/bo#1",
  ]
  dee = """
    dee at south sees checklist, harbor
      received  checklist/ann#1  after nothing
                checklist/ann#2  after checklist/ann#1
                checklist/bo#1   re checklist/ann#1 after checklist/ann#2
      applied   checklist/ann#1  Who calls the clerk?
                checklist/ann#2  Who books the room?
                checklist/bo#1   re checklist/ann#1: I will
      waiting   nothing
    """
  with_tool(() => {
    output = output_of(three_readers, steps, "--trace")
    for line in traced { expect output.lines().has(line) }
    expect output.ends_with("\n{dee}\n\n")
  })
}

test "a reply may answer its author's own question, in another case" with scenarios {
  steps = """
    write ann checklist Who sees the ferryman?
    reply ann harbor to checklist/ann#1 I saw him today
    write ann harbor He was calm
    settle
    """
  applied: List<Text> = [
    "checklist/ann#1 Who sees the ferryman?",
    "harbor/ann#1 re checklist/ann#1: I saw him today",
    "harbor/ann#2 He was calm",
  ]
  with_tool(() => {
    output = output_of(three_readers, [steps])
    for device in ["ann", "bo", "dee"] { expect rows_of(device, output, "applied") == applied }
  })
}

test "a reply and a reply to it wait like writes, and keep their marks in a crash" with scenarios {
  steps = """
    lose checklist/ann#1 to dee
    {question}
    run 10
    {answer}
    run 10
    reply ann checklist to checklist/bo#1 Thanks
    run 10
    """
  dee = """
    dee at south sees checklist, harbor
      received  checklist/bo#1   re checklist/ann#1 after checklist/ann#1 (4 copies)
                checklist/ann#2  re checklist/bo#1 after checklist/bo#1 (2 copies)
      applied   nothing
      waiting   checklist/bo#1   for checklist/ann#1
                checklist/ann#2  for checklist/bo#1
    """
  applied: List<Text> = [
    "checklist/ann#1 Who calls the clerk?",
    "checklist/bo#1 re checklist/ann#1: I will",
    "checklist/ann#2 re checklist/bo#1: Thanks",
  ]
  with_tool(() => {
    expect output_of(three_readers, [steps]).ends_with("\n{dee}\n\n")

    settled = output_of(three_readers, [steps, "crash dee", "crash south", "settle"])
    expect rows_of("dee", settled, "applied") == applied
  })
}

test "a reply keeps its mark if its device crashes before it has left" with scenarios {
  steps = [question, "run 10", "cut north bo", answer, "run 5", "crash bo", "settle"]
  lost = "  12  bo -> north: checklist/bo#1 re checklist/ann#1 after checklist/ann#1 (lost)"
  with_tool(() => {
    output = output_of(three_readers, steps, "--trace")
    expect output.lines().has(lost)
    for device in ["ann", "bo", "dee"] {
      expect rows_of(device, output, "applied")
        == ["checklist/ann#1 Who calls the clerk?", "checklist/bo#1 re checklist/ann#1: I will"]
    }
  })
}

test "a reply to an update that's lost, waiting or unwritten is refused" with scenarios {
  steps = """
    lose checklist/ann#1 to bo
    {writes("ann", "checklist", 2)}
    run 10
    reply bo checklist to checklist/ann#1 Yes
    reply bo checklist to checklist/ann#2 Yes
    reply bo checklist to checklist/bo#1 Yes
    write bo checklist Hello
    """
  refusals = """
      10  bo can't reply to checklist/ann#1: it isn't available
      10  bo can't reply to checklist/ann#2: it isn't available
      10  bo can't reply to checklist/bo#1: it isn't available
    """
  with_tool(() => {
    output = output_of(three_readers, [steps])
    expect output.starts_with("{refusals}\n== Tick 10 ==")
    expect rows_of("bo", output, "applied") == ["checklist/bo#1 Hello"]
    expect output_of(three_readers, [steps], "--trace").contains(refusals)
  })
}

test "a reply is refused in a write's words if the device is down or barred" with scenarios {
  (step, printed) = each(
    ("crash bo", "bo can't write in checklist: the device is down"),
    (
      "bar bo checklist",
      "bo is barred from checklist\n   0  bo can't write in checklist: it's behind a wall",
    ),
  )
  with_tool(() => {
    expect output_of(three_readers, [step, answer]).starts_with("   0  {printed}\n== Tick 0 ==")
  })
}

test "a reply that's miswritten is a mistake, and nothing is run" with scenarios {
  (line, problem) = each(
    ("zed checklist to checklist/ann#1 Yes", "no device has that name"),
    ("bo orchard to checklist/ann#1 Yes", "no device sees that case"),
    (
      "bo checklist checklist/ann#1 I will",
      "expected a device, a case, `to`, an update and some text",
    ),
    ("bo checklist to checklist/ann#1", "expected a device, a case, `to`, an update and some text"),
    ("bo checklist to checklist/ann Yes", "expected an update such as checklist/ann#1"),
    ("bo checklist to checklist/ann#0 Yes", "expected an update such as checklist/ann#1"),
    ("bo checklist to checklist/zed#1 Yes", "no device has that name"),
    ("bo checklist to orchard/ann#1 Yes", "no device sees that case"),
  )
  with_tool(() => expect result_of(three_readers, ["reply {line}"]) == mistake(6, problem))
}

// A reply that's written next has a shared prerequisite, so only its mark can name the Harbor case.
const restricted_question = "write ann harbor Who sees the ferryman?\n{question}\nrun 10"
const shared_answer = "reply bo checklist to harbor/ann#1 I will"

test "a reader who can't see the question gets the reply with no mark, for good" with scenarios {
  steps = "device cal at south sees checklist\n{restricted_question}\n{shared_answer}\nsettle"
  with_tool(() => {
    output = output_of(three_readers, [steps], "--trace")
    expect output.lines().has("  14  south -> cal: checklist/bo#1 after checklist/ann#1")
    expect rows_of("cal", output, "applied").last() == "checklist/bo#1 I will"
    expect rows_of("dee", output, "applied").last() == "checklist/bo#1 re harbor/ann#1: I will"

    admitted = output_of(three_readers, [steps, "admit cal harbor", "settle"])
    expect rows_of("cal", admitted, "applied")[1..]
      == ["checklist/bo#1 I will", "harbor/ann#1 Who sees the ferryman?"]
  })
}

test "a sealed update can't be answered until it's unsealed" with scenarios {
  steps = [restricted_question, "bar bo harbor", shared_answer, "admit bo harbor", shared_answer]
  with_tool(() => {
    output = output_of(three_readers, steps)
    expect output.lines()[1] == "  10  bo can't reply to harbor/ann#1: it isn't available"
    expect rows_of("bo", output, "applied")[2..] == ["checklist/bo#1 re harbor/ann#1: I will"]
  })
}

test "a bar leaves the mark of a reply that the device had written or applied" with scenarios {
  steps = [restricted_question, shared_answer, "bar bo harbor", "settle", "bar dee harbor"]
  with_tool(() => {
    output = output_of(three_readers, steps)
    for device in ["ann", "bo", "dee"] {
      expect rows_of(device, output, "applied").last() == "checklist/bo#1 re harbor/ann#1: I will"
    }
  })
}

test "a bar takes the mark off a reply that's on its way, and doesn't delay it" with scenarios {
  steps = [restricted_question, shared_answer, "run 3", "bar dee harbor", "settle"]
  with_tool(() => {
    output = output_of(three_readers, steps, "--trace")
    expect output.lines().has("  14  south -> dee: checklist/bo#1 after checklist/ann#1")
    expect rows_of("dee", output, "applied").last() == "checklist/bo#1 I will"
    expect rows_of("ann", output, "applied").last() == "checklist/bo#1 re harbor/ann#1: I will"
  })
}

test "a bar takes the mark off a reply that's waiting, and leaves it waiting" with scenarios {
  steps = "lose checklist/ann#1 to dee\n{restricted_question}\n{shared_answer}\nrun 5"
  with_tool(() => {
    stuck = output_of(three_readers, [steps, "bar dee harbor"])
    expect rows_of("dee", stuck, "waiting") == ["checklist/bo#1 for checklist/ann#1"]

    settled = output_of(three_readers, [steps, "bar dee harbor", "settle"])
    expect rows_of("dee", settled, "applied").last() == "checklist/bo#1 I will"

    admitted = output_of(three_readers, [steps, "bar dee harbor", "admit dee harbor", "settle"])
    expect rows_of("dee", admitted, "applied").last() == "checklist/bo#1 re harbor/ann#1: I will"
  })
}

test "a word that was meant to keep a device out is a mistake, and nothing is run" with scenarios {
  cases =
    each("all except harbor", "checklist NOT harbor", "all But harbor", "checklist without harbor")
  lines = """
    device ann at north sees harbor
    device cal at north sees {cases}
    write ann harbor Secret
    settle
    """
  problem = "list only the cases that the device sees, with no except, but, not or without"
  with_tool(() => expect result_of("relay north", [lines], "--trace") == mistake(3, problem))
}

test "those words are ordinary in a device's name, a longer name or a text" with scenarios {
  first_line = each("relay north", "\u{feff}relay north")
  lines = """
    device not at north sees all notes exception butler Peña 李
    write not notes Call all except Bo
    """
  with_tool(() => {
    output = output_of(first_line, [lines])
    expect output.lines().has("not at north sees all, notes, exception, butler, Peña, 李")
    expect output.lines().has("  applied   notes/not#1  Call all except Bo")
  })
}

fn unprintable_in_name(line: Int, code: Str) -> CommandResult {
  mistake(line, "a name can't contain an invisible or unprintable character: {code}")
}

test "an invisible character in a name is a mistake, which gives its code" with scenarios {
  (line, code) = each(
    ("device ann at north sees checklist harbor harbor\u{200e}", "U+200E"),
    ("device cal at north sees harbor\u{200b}", "U+200B"),
    ("device a\u{ad}nn at north sees harbor", "U+00AD"),
    ("device ann at north sees harbor\u{fe0f}", "U+FE0F"),
    ("relay so\u{1b}uth", "U+001B"),
    ("device ann at north sees a,\u{e0041}\u{200b} b\u{ad}", "U+E0041"),
  )
  with_tool(
    () => expect result_of("relay north", [line], "--trace") == unprintable_in_name(2, code)
  )
}

test "the code is given wherever such a name is used" with scenarios {
  line = each(
    "device bo at north* sees harbor",
    "write ann* harbor Hi",
    "write ann harbor* Hi",
    "reply ann harbor to harbor*/ann#1 Yes",
    "bar ann harbor*",
    "admit *ann harbor",
    "lose harbor/ann*#1 to north",
    "cut north* ann",
    "crash ann*",
  )
  lines = "device ann at north sees harbor\n{line.replace("*", "\u{200b}")}"
  with_tool(
    () => expect result_of("relay north", [lines], "--trace") == unprintable_in_name(3, "U+200B")
  )
}

// Plays a script that has names in each kind of line and row. They all end with `suffix`.
fn output_for_names(suffix: Str) -> Text {
  office = """
    relay hub*
    device ann* at hub* sees list*
    device cal* at hub* sees list*
    """
  steps = """
    lose list*/ann*#1 to cal*
    write ann* list* Lunch?
    reply ann* list* to list*/ann*#1 Yes
    run 3
    reply cal* list* to list*/ann*#1 Yes
    show
    bar ann* list*
    crash ann*
    write ann* list* Hi
    """
  output_of(office.replace("*", suffix), [steps.replace("*", suffix)], "--trace")
}

test "every character that a name may have is printed as it was typed, everywhere" with scenarios {
  var accepted = ""
  for c in chars_in(each(0..17)) {
    _ = script.parse("relay a{c}b") catch _ { continue }
    accepted.push_char(c)
  }

  with_tool(() => expect output_for_names(accepted).replace(accepted, "*") == output_for_names("*"))
}

// How a write's text and then a reply's are printed in the trace, and the same in two reports.
fn printings_of(text: Str) -> List<Text> {
  lines = """
    device ann at north sees checklist
    device bo at north sees checklist
    write ann checklist {text}
    reply ann checklist to checklist/ann#1 {text}
    settle
    """
  output = output_of("relay north", [lines], "--trace")

  in_trace = ["checklist/ann#1 after nothing: ", "re checklist/ann#1 after checklist/ann#1: "]
  in_report = ["applied   checklist/ann#1  ", "checklist/ann#2  re checklist/ann#1: "]
  output.split('\n').filter_map(line => {
    leads = if line.contains(" ann writes ") { in_trace } else { in_report }
    "{try leads.filter_map(lead => line.cut_text(lead).1).first()}"
  })
}

test "a tab prints as a space, and a direction mark is left out" with scenarios {
  (typed, printed) = each(
    ("Hearing:\t9am", "Hearing: 9am"),
    ("Room\t\t4", "Room  4"),
    ("Due \u{200e}3\u{200f} May\u{61c}.", "Due 3 May."),
    ("\u{200f}\tMay \u{200e}", " May "),
    ("a\u{1b}b\u{202e}c", "a\u{fffd}b\u{fffd}c"),
  )
  with_tool(() => expect printings_of(typed) == List.filled(6, "{printed}"))
}

test "a text that's only a direction mark is still written" with scenarios {
  lines = ["device ann at north sees list", "write ann list \u{200e}"]
  with_tool(() => {
    output = output_of("relay north", lines, "--trace")
    expect output.lines().has("   0  ann writes list/ann#1 after nothing: ")
    expect output.lines().has("  applied   list/ann#1")
  })
}

test "any text reads the same in the trace and the report, and is safe to print" with scenarios {
  var typed = "", printed = ""
  for c in chars_in(each(0..17)) {
    match c {
      '\n'..='\r' | '\u{85}' | '\u{2028}' | '\u{2029}' => continue  // No line can have these.
      '\t' => printed.push(' ')
      '\u{61c}' | '\u{200e}' | '\u{200f}' => {}
      '\u{0}'..='\u{1f}' | '\u{7f}'..='\u{9f}' => printed.add("\u{fffd}")
      '\u{202a}'..='\u{202e}' | '\u{2066}'..='\u{2069}' => printed.add("\u{fffd}")
      '\u{10fe80}'..='\u{10feff}' => printed.add("\u{fffd}")
      else => printed.push_char(c)
    }

    typed.push_char(c)
  }

  with_tool(() => expect printings_of(typed) == List.filled(6, printed))
}
