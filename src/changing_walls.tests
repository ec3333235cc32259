// What a run shows when `bar` and `admit` change the walls.
import server/scenarios
import ./end_to_end {
  ann_and_cal, applied_by, mistake, output_of, result_of, rows_of, with_tool, writes,
}

const one_relay = """
  relay north
  device ann at north sees checklist harbor
  device cal at north sees checklist harbor
  device dee at north sees checklist
  device eve at north sees checklist
  """

test "after a bar, nothing that names the case arrives, even if it was on its way" with scenarios {
  steps = ["write ann harbor Hi", "write ann checklist Hi", "run 2", "bar cal harbor", "settle"]
  with_tool(() => {
    output = output_of(one_relay, steps, each("", "--trace"))
    expect output.contains("   2  cal is barred from harbor\n")
    expect rows_of("cal", output, "received") == ["checklist/ann#1 after nothing"]
    expect applied_by("cal", output) == ["checklist/ann#1"] and not output.contains("sealed")
  })
}

test "a barred device stops waiting for the case, but not for what's behind it" with scenarios {
  steps = "lose checklist/ann#1 to cal\nlose harbor/ann#1 to cal\n"
    + "write ann checklist Hi\nwrite ann harbor Hi\n".repeat(2)
    + "run 5"
  with_tool(() => {
    expect rows_of("cal", output_of(one_relay, [steps]), "waiting")
      == ["checklist/ann#2 for harbor/ann#1", "harbor/ann#2 for checklist/ann#2"]
    expect rows_of("cal", output_of(one_relay, [steps, "bar cal harbor", "show"]), "waiting")
      == ["nothing"]

    later = output_of(one_relay, [steps, "bar cal harbor", "run 20"])
    expect applied_by("cal", later) == ["nothing"]
    expect rows_of("cal", later, "waiting") == ["checklist/ann#2 for checklist/ann#1"]

    settled = output_of(one_relay, [steps, "bar cal harbor", "run 20", "settle"])
    expect applied_by("cal", settled) == ["checklist/ann#1", "checklist/ann#2"]
    expect not settled.contains("sealed")
  })
}

test "a bar leaves a waiting update that doesn't name the case" with scenarios {
  steps = ["lose checklist/ann#1 to cal", writes("ann", "checklist", 2), "run 5", "bar cal harbor"]
  with_tool(() => {
    expect rows_of("cal", output_of(one_relay, steps), "waiting")
      == ["checklist/ann#2 for checklist/ann#1"]
  })
}

test "writes that hadn't left a barred device get out, and then all is silent" with scenarios {
  steps = "cut north cal\n"
    + writes("cal", "harbor", 40)
    + "write cal checklist Hi\nrun 5\nbar cal harbor\ncrash cal\nsettle\nrun 20"
  notes = List.filled_by(40, at => "harbor/cal#{at + 1}")
  with_tool(() => {
    output = output_of(one_relay, [steps], "--trace")
    expect applied_by("ann", output) == notes + ["checklist/cal#1"]
    for device in ["cal", "dee", "eve"] { expect applied_by(device, output) == ["checklist/cal#1"] }
    expect rows_of("cal", output, "sealed") == notes
    expect not output.lines().any(line => line.contains("-> cal") and line.contains("harbor"))
    expect output.contains("north -> cal: ack your first 32 writes\n")

    longer = output_of(one_relay, [steps, "run 20"], "--trace")
    expect longer.cut_text("== Tick").0 == output.cut_text("== Tick").0
  })
}

test "a device that's barred from its only case still gets its write out" with scenarios {
  steps = ["write cal checklist Hi", "bar cal checklist", "settle"]
  cal = """
    cal at north sees nothing
      received  nothing
      applied   nothing
      sealed    checklist/cal#1
      waiting   nothing
    """
  with_tool(() => {
    output = output_of(ann_and_cal, steps, "--trace")
    expect output.lines().has("   3  north -> cal: ack your first 1 write")
    expect applied_by("ann", output) == ["checklist/cal#1"] and output.ends_with("\n{cal}\n\n")
  })
}

test "a barred device's later writes still follow its sealed ones" with scenarios {
  steps = """
    lose harbor/cal#1 to ann
    write cal harbor Hi
    run 10
    bar cal harbor
    write cal checklist Hi
    run 20
    """
  with_tool(() => {
    output = output_of(one_relay, [steps])
    expect applied_by("dee", output) == ["checklist/cal#1"]
    expect applied_by("ann", output) == ["nothing"]
    expect rows_of("ann", output, "waiting") == ["checklist/cal#1 for harbor/cal#1"]
  })
}

test "an admitted device waits for history that's behind what it has applied" with scenarios {
  steps = """
    cut north eve
    write eve checklist Hi
    write ann harbor Hi
    write ann checklist Hi
    run 10
    heal
    lose harbor/ann#1 to dee
    admit dee harbor
    write dee harbor Hi
    write ann checklist Hi
    run 30
    """
  at_first: List<Text> = ["checklist/ann#1", "harbor/dee#1", "checklist/eve#1"]
  with_tool(() => {
    stuck = output_of(one_relay, [steps])
    expect applied_by("dee", stuck) == at_first
    expect rows_of("dee", stuck, "waiting") == ["checklist/ann#2 for harbor/ann#1"]
    expect applied_by("dee", output_of(one_relay, [steps, "settle"]))
      == at_first + ["harbor/ann#1", "checklist/ann#2"]
  })
}

test "an update that was on its way or waiting at an admit waits for the new case" with scenarios {
  steps = """
    lose harbor/ann#1 to dee
    write ann checklist Hi
    write ann harbor Hi
    write ann checklist Hi
    """
  pause = each("run 2", "lose checklist/ann#1 to dee\nrun 5\nheal\nlose harbor/ann#1 to dee")
  with_tool(() => {
    output = output_of(one_relay, [steps, pause, "admit dee harbor", "run 20"])
    expect applied_by("dee", output) == ["checklist/ann#1"]
    expect rows_of("dee", output, "waiting") == ["checklist/ann#2 for harbor/ann#1"]
  })
}

test "a case is handed over from one device to another" with scenarios {
  steps = """
    write ann harbor One
    run 10
    bar cal harbor
    admit dee harbor
    write cal harbor Refused
    write ann harbor Two
    settle
    """
  beginning = """
      10  cal is barred from harbor
      10  dee is admitted to harbor
      10  cal can't write in harbor: it's behind a wall
    == Tick
    """
  cal_and_dee = """
    cal at north sees checklist
      received  harbor/ann#1  after nothing
      applied   nothing
      sealed    harbor/ann#1
      waiting   nothing

    dee at north sees checklist, harbor
    """
  with_tool(() => {
    output = output_of(one_relay, [steps])
    expect output.starts_with(beginning) and output.contains("\n{cal_and_dee}\n")
    expect rows_of("dee", output, "applied") == ["harbor/ann#1 One", "harbor/ann#2 Two"]
  })
}

test "a device that's let back in has its sealed updates again, in their places" with scenarios {
  out = """
    write cal harbor One
    write cal checklist Two
    settle
    crash north
    bar cal harbor
    restart north
    write ann harbor Three
    settle
    """
  back_in = "crash cal\nadmit cal harbor\nsettle\nwrite cal harbor Four\nsettle"
  with_tool(() => {
    barred = output_of(one_relay, [out])
    expect applied_by("cal", barred) == ["checklist/cal#1"]
    expect rows_of("cal", barred, "sealed") == ["harbor/cal#1"]
    expect rows_of("cal", barred, "received") == ["nothing"]

    admitted = output_of(one_relay, [out, back_in])
    expect rows_of("cal", admitted, "applied")
      == ["harbor/cal#1 One", "checklist/cal#1 Two", "harbor/ann#1 Three", "harbor/cal#2 Four"]
    expect not admitted.contains("sealed")
  })
}

test "a bar or an admit that changes no wall changes nothing else" with scenarios {
  before = each("", "write ann harbor Hi\nwrite ann checklist Hi\nrun 2")
  after = each("", "settle")
  options = each("", "--trace")
  with_tool(() => {
    expect output_of(one_relay, [before, "bar dee harbor", "admit cal harbor", after], options)
      == output_of(one_relay, [before, after], options)
  })
}

test "a change of walls that's miswritten is refused, and nothing is run" with scenarios {
  (line, problem) = each(
    ("bar cal harbour", "no device sees that case"),
    ("admit dee orchard", "no device sees that case"),
    ("bar north harbor", "no device has that name"),
    ("admit zed harbor", "no device has that name"),
    ("bar cal", "this isn't a command, or its words are wrong"),
    ("bar cal harbor checklist", "this isn't a command, or its words are wrong"),
  )
  with_tool(() => expect result_of(one_relay, [line]) == mistake(6, problem))
}
