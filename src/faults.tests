// What a run shows when messages are lost and nodes crash.
import server/scenarios
import ./end_to_end { ann_and_cal, output_of, rows_of, two_relays, with_tool, writes }

const lose_first_note = "lose harbor/ann#1 to south\n"
const eve_writes_later = "run 10\nwrite eve checklist Call the clerk\nrun 4\n"

test "a second crash and a needless restart change nothing" with scenarios {
  beginning = "   0  north crashes\n== Tick 0 ==\nrelay north (down) has applied 0 updates\n"
  with_tool(() => {
    output = output_of(ann_and_cal, ["restart ann", "crash north", "crash north"], "--trace")
    expect output.starts_with(beginning)
  })
}

test "an update whose ack is lost comes twice, and is applied once" with scenarios {
  steps = ["write ann checklist Hi", "run 3", "cut north cal", "run 1", "settle"]
  with_tool(() => {
    output = output_of(ann_and_cal, steps, "--trace")
    expect output.lines().has("   4  cal -> north: ack checklist/ann#1 (lost)")
    expect output.count("cal applies checklist/ann#1\n") == 1 and output.lines().has("== Tick 9 ==")
    expect rows_of("cal", output, "received") == ["checklist/ann#1 after nothing (2 copies)"]
  })
}

test "an update goes around a cut, through a third relay" with scenarios {
  steps = """
    relay south
    relay east
    device dee at south sees checklist
    cut north south
    write ann checklist Hi
    run 5
    """
  with_tool(() => {
    output = output_of(ann_and_cal, [steps], "--trace")
    expect output.lines().has("   4  east -> south: checklist/ann#1 after nothing")
    expect output.lines().has("   5  dee applies checklist/ann#1")
  })
}

test "updates that are stuck between relays don't hold up an unrelated one" with scenarios {
  stuck = each(
    writes("ann", "harbor", 32),
    "lose checklist/ann#1 to eve\n" + writes("ann", "harbor", 1) + writes("ann", "checklist", 40),
  )
  with_tool(() => {
    output = output_of(two_relays, [lose_first_note + stuck + eve_writes_later])
    expect rows_of("cal", output, "received") == ["checklist/eve#1 after nothing"]
    expect rows_of("cal", output, "applied") == ["checklist/eve#1 Call the clerk"]
    expect rows_of("cal", output, "waiting") == ["nothing"]
    expect output.contains("relay south has applied 1 update\n")
  })
}

test "updates that are stuck on the way to a device don't hold up an unrelated one" with scenarios {
  losses = "lose checklist/ann#1 to cal\nlose checklist/ann#1 to eve\n"
  with_tool(() => {
    output = output_of(two_relays, [losses + writes("ann", "checklist", 40) + eve_writes_later])
    expect rows_of("cal", output, "applied") == ["checklist/eve#1 Call the clerk"]
    expect rows_of("cal", output, "waiting")
      == List.filled_by(31, at => "checklist/ann#{at + 2} for checklist/ann#{at + 1}")
  })
}

test "unrelated updates pass stuck ones after their relay crashes" with scenarios {
  steps = lose_first_note
    + writes("ann", "harbor", 100)
    + "run 20\n"
    + writes("eve", "checklist", 40)
    + "run 2\ncrash north\nrun 3\nrestart north\nrun 300\n"
  (ending, at_south) = each(("", 40), ("settle", 140))
  with_tool(() => {
    output = output_of(two_relays, [steps + ending])
    expect rows_of("cal", output, "applied")
      == List.filled_by(40, at => "checklist/eve#{at + 1} Hi")
    expect output.contains("relay south has applied {at_south} updates\n")
  })
}

test "a relay that's down is sent only an author's 32 oldest updates" with scenarios {
  with_tool(() => {
    output =
      output_of(two_relays, ["crash south", writes("ann", "harbor", 1000), "run 200"], "--trace")
    sent = output.lines().filter_map(line => line.cut_text("north -> south: ").1)
    expect Set.of(sent.map(message => "{message.cut(' ').0}"))
      == Set.of(List.filled_by(32, at => "harbor/ann#{at + 1}"))
  })
}

test "a relay waits for an update's hidden ancestor, and its report says so" with scenarios {
  steps = lose_first_note + writes("ann", "harbor", 1) + writes("ann", "checklist", 1) + "run 20\n"
  with_tool(() => {
    stuck = output_of(two_relays, [steps])
    expect stuck.contains(
      "south has applied 0 updates\n  waiting   checklist/ann#1  for harbor/ann#1\n"
    )
    expect rows_of("cal", stuck, "received") == ["nothing"]

    settled = output_of(two_relays, [steps + "settle"])
    expect rows_of("cal", settled, "received") == ["checklist/ann#1 after nothing"]
    expect rows_of("cal", settled, "applied") == ["checklist/ann#1 Hi"]
  })
}
