// The command as a whole: its examples, reports, options and exit codes. The other end-to-end tests
// are in faults.tests, changing_walls.tests, replies.tests, names.tests and printing.tests.
import server/scenarios { CommandResult, run_command }
import ./end_to_end { ann_and_cal, mistake, output_of, result_of, with_tool }

const readme_script: [u8] = embed "../examples/first.walls"
const readme_output: [u8] = embed "../examples/first.out"
const hidden_note: [u8] = embed "../examples/hidden-note.walls"
const hidden_note_output: [u8] = embed "../examples/hidden-note.out"
const two_offices: [u8] = embed "../examples/two-offices.walls"
const two_offices_trace: [u8] = embed "../examples/two-offices.out"

const pair = "relay hub\ndevice ann at hub sees list\ndevice bo at hub sees list"

test "the first example shows a device waiting for what's behind a hidden note" with scenarios {
  with_tool(() => {
    scenarios.write_file("office", readme_script)
    expect run_command("run office") == CommandResult { stdout: readme_output.utf8_lossy() }
  })
}

test "the spec's example shows a device waiting, and then caught up" with scenarios {
  with_tool(() => {
    scenarios.write_file("office", hidden_note)
    expect run_command("run office") == CommandResult { stdout: hidden_note_output.utf8_lossy() }
  })
}

test "a trace shows each write, message and crash" with scenarios {
  with_tool(() => {
    scenarios.write_file("office", two_offices)
    expect run_command("run office --trace")
      == CommandResult { stdout: two_offices_trace.utf8_lossy() }
  })
}

test "a script ends with a report, unless its last step has just printed one" with scenarios {
  (steps, reports) = each(("show\n# Done", 1), ("show\nshow", 2), ("show\nrun 0", 2))
  with_tool(() => expect output_of(ann_and_cal, [steps], "--trace").count("== Tick ") == reports)
}

test "an empty script prints an empty report" with scenarios {
  with_tool(() => {
    expect run_command("run - --trace", input: "") == CommandResult { stdout: "== Tick 0 ==\n\n" }
  })
}

test "the report shows repeats, a node that's down, and a relay that's waiting" with scenarios {
  steps = """
    faults repeat 100%
    lose list/ann#2 to hub
    write ann list One
    write ann list Two
    write ann list Three
    run 4
    crash bo
    show
    """
  stdout = """
    == Tick 4 ==
    relay hub has applied 1 update
      waiting   list/ann#3  for list/ann#2

    ann at hub sees list
      received  nothing
      applied   list/ann#1  One
                list/ann#2  Two
                list/ann#3  Three
      waiting   nothing

    bo (down) at hub sees list
      received  list/ann#1  after nothing (2 copies)
      applied   list/ann#1  One
      waiting   nothing
    """
  with_tool(() => expect result_of(pair, [steps]) == CommandResult { stdout: stdout + "\n\n" })
}

test "a wide character takes two columns in the report" with scenarios {
  steps = ["device bo at north sees 李 abc", "write bo 李 One", "write bo abc Two"]
  applied = "  applied   李/bo#1   One\n            abc/bo#1  Two\n"
  with_tool(() => expect output_of(ann_and_cal, steps, "--trace").contains(applied))
}

test "a device that sees no case is sent nothing at all" with scenarios {
  with_tool(() => {
    output = output_of(pair, ["device cal at hub sees", "write ann list Hi", "settle"], "--trace")
    expect output.contains("hub -> bo") and not output.contains("-> cal")
    expect output.contains("cal at hub sees nothing\n  received  nothing\n")
  })
}

test "a refused write is printed even without a trace" with scenarios {
  with_tool(() => {
    output = output_of(pair, ["crash bo", "write bo list Hi"])
    expect output.starts_with("   0  bo can't write in list: the device is down\n== Tick 0 ==")
  })
}

test "a seed repeats its run, and another seed gives another" with scenarios {
  steps = "faults loss 40% repeat 40% delay 5\n" + "write ann list Hi\nrun 9\n".repeat(9)
  with_tool(() => {
    first = result_of(pair, [steps], "--seed 7")
    expect result_of(pair, [steps], "--seed 7") == first
    expect result_of(pair, [steps], "--seed 8") != first
  })
}

test "a script that's wrong or missing is reported, and nothing is run" with scenarios {
  with_tool(() => {
    expect result_of(pair, ["show", "crash cal"]) == mistake(5, "no relay or device has that name")
    expect run_command("run gone")
      == CommandResult { exit_code: 2, stderr: "walls: \"gone\": no such file or folder\n" }

    scenarios.write_file("binary", [0xff])
    expect run_command("run binary")
      == CommandResult { exit_code: 1, stderr: "walls: the script isn't UTF-8\n" }
  })
}

test "a stray carriage return doesn't take a secret past a wall" with scenarios {
  office = "relay hub\ndevice ann at hub sees list harbor"
  (line, rest) = each(
    (3, "\rdevice bo at hub sees harbor\nwrite ann harbor Secret\nsettle"),
    (4, "\nwrite ann list Hello\rwrite ann harbor Secret\nsettle"),
  )
  with_tool(() => {
    expect result_of(office, ["device cal at hub sees list{rest}"])
      == mistake(line, "a line has to end with LF or CR LF")
  })
}

test "a wrong option exits with 2, and nothing is run" with scenarios {
  with_tool(() => {
    refused = run_command(each("run - --seed many", "generate --loss 101", "generate --relays 0"))
    expect refused.exit_code == 2 and refused.stdout.is_empty()
  })
}
