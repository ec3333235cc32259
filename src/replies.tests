// What a run shows of replies and their marks.
import server/scenarios
import ./end_to_end { ann_and_cal, mistake, output_of, result_of, rows_of, with_tool, writes }

const three_readers = """
  relay north
  relay south
  device ann at north sees checklist harbor
  device bo at north sees checklist harbor
  device dee at south sees checklist harbor
  """

const question = "write ann checklist Who calls the clerk?"
const answer = "reply bo checklist to checklist/ann#1 I will"

// A reply that's written next has a shared prerequisite, so only its mark can name the Harbor case.
const restricted_question = "write ann harbor Who sees the ferryman?\n{question}\nrun 10"
const shared_answer = "reply bo checklist to harbor/ann#1 I will"

test "a reply says which of two questions it answers" with scenarios {
  steps = [question, "write ann checklist Who books the room?", "run 10", answer, "settle"]
  traced = [
    "  10  bo writes checklist/bo#1 re checklist/ann#1 after checklist/ann#2: I will",
    "  12  bo -> north: checklist/bo#1 re checklist/ann#1 after checklist/ann#2",
    "  13  north -> south: checklist/bo#1 re checklist/ann#1 after checklist/ann#2",
    "  14  south -> dee: checklist/bo#1 re checklist/ann#1 after checklist/ann#2",
    "  14  dee applies checklist/bo#1",
  ]
  dee = """
    dee at south sees checklist, harbor
      received  checklist/ann#1  after nothing
                checklist/ann#2  after checklist/ann#1
                checklist/bo#1   re checklist/ann#1 after checklist/ann#2
      applied   checklist/ann#1  Who calls the clerk?
                checklist/ann#2  Who books the room?
                checklist/bo#1   re checklist/ann#1: I will
      waiting   nothing
    """
  with_tool(() => {
    output = output_of(three_readers, steps, "--trace")
    for line in traced { expect output.lines().has(line) }
    expect output.ends_with("\n{dee}\n\n")
  })
}

test "a reply may answer its author's own question, in another case" with scenarios {
  steps = """
    write ann checklist Who sees the ferryman?
    reply ann harbor to checklist/ann#1 I saw him today
    write ann harbor He was calm
    settle
    """
  applied: List<Text> = [
    "checklist/ann#1 Who sees the ferryman?",
    "harbor/ann#1 re checklist/ann#1: I saw him today",
    "harbor/ann#2 He was calm",
  ]
  with_tool(() => {
    output = output_of(three_readers, [steps])
    for device in ["ann", "bo", "dee"] { expect rows_of(device, output, "applied") == applied }
  })
}

test "a reply and a reply to it wait like writes, and keep their marks in a crash" with scenarios {
  steps = """
    lose checklist/ann#1 to dee
    {question}
    run 10
    {answer}
    run 10
    reply ann checklist to checklist/bo#1 Thanks
    run 10
    """
  dee = """
    dee at south sees checklist, harbor
      received  checklist/bo#1   re checklist/ann#1 after checklist/ann#1 (4 copies)
                checklist/ann#2  re checklist/bo#1 after checklist/bo#1 (2 copies)
      applied   nothing
      waiting   checklist/bo#1   for checklist/ann#1
                checklist/ann#2  for checklist/bo#1
    """
  applied: List<Text> = [
    "checklist/ann#1 Who calls the clerk?",
    "checklist/bo#1 re checklist/ann#1: I will",
    "checklist/ann#2 re checklist/bo#1: Thanks",
  ]
  with_tool(() => {
    expect output_of(three_readers, [steps]).ends_with("\n{dee}\n\n")

    settled = output_of(three_readers, [steps, "crash dee", "crash south", "settle"])
    expect rows_of("dee", settled, "applied") == applied
  })
}

test "a reply keeps its mark if its device crashes before it has left" with scenarios {
  steps = [question, "run 10", "cut north bo", answer, "run 5", "crash bo", "settle"]
  lost = "  12  bo -> north: checklist/bo#1 re checklist/ann#1 after checklist/ann#1 (lost)"
  with_tool(() => {
    output = output_of(three_readers, steps, "--trace")
    expect output.lines().has(lost)
    for device in ["ann", "bo", "dee"] {
      expect rows_of(device, output, "applied")
        == ["checklist/ann#1 Who calls the clerk?", "checklist/bo#1 re checklist/ann#1: I will"]
    }
  })
}

test "a reader who can't see the question gets the reply with no mark, for good" with scenarios {
  steps = "device cal at south sees checklist\n{restricted_question}\n{shared_answer}\nsettle"
  with_tool(() => {
    output = output_of(three_readers, [steps], "--trace")
    expect output.lines().has("  14  south -> cal: checklist/bo#1 after checklist/ann#1")
    expect rows_of("cal", output, "applied").last() == "checklist/bo#1 I will"
    expect rows_of("dee", output, "applied").last() == "checklist/bo#1 re harbor/ann#1: I will"

    admitted = output_of(three_readers, [steps, "admit cal harbor", "settle"])
    expect rows_of("cal", admitted, "applied")[1..]
      == ["checklist/bo#1 I will", "harbor/ann#1 Who sees the ferryman?"]
  })
}

test "a bar leaves the mark of a reply that the device had written or applied" with scenarios {
  steps = [restricted_question, shared_answer, "bar bo harbor", "settle", "bar dee harbor"]
  with_tool(() => {
    output = output_of(three_readers, steps)
    for device in ["ann", "bo", "dee"] {
      expect rows_of(device, output, "applied").last() == "checklist/bo#1 re harbor/ann#1: I will"
    }
  })
}

test "a bar takes the mark off a reply that's on its way, and doesn't delay it" with scenarios {
  steps = [restricted_question, shared_answer, "run 3", "bar dee harbor", "settle"]
  with_tool(() => {
    output = output_of(three_readers, steps, "--trace")
    expect output.lines().has("  14  south -> dee: checklist/bo#1 after checklist/ann#1")
    expect rows_of("dee", output, "applied").last() == "checklist/bo#1 I will"
    expect rows_of("ann", output, "applied").last() == "checklist/bo#1 re harbor/ann#1: I will"
  })
}

test "a bar takes the mark off a reply that's waiting, and leaves it waiting" with scenarios {
  steps = "lose checklist/ann#1 to dee\n{restricted_question}\n{shared_answer}\nrun 5"
  with_tool(() => {
    stuck = output_of(three_readers, [steps, "bar dee harbor"])
    expect rows_of("dee", stuck, "waiting") == ["checklist/bo#1 for checklist/ann#1"]

    settled = output_of(three_readers, [steps, "bar dee harbor", "settle"])
    expect rows_of("dee", settled, "applied").last() == "checklist/bo#1 I will"

    admitted = output_of(three_readers, [steps, "bar dee harbor", "admit dee harbor", "settle"])
    expect rows_of("dee", admitted, "applied").last() == "checklist/bo#1 re harbor/ann#1: I will"
  })
}

test "`received` shows the first copy's mark, even if a bar then took it off" with scenarios {
  steps = """
    device bo at north sees checklist harbor
    lose checklist/ann#1 to bo
    write ann harbor Who?
    write ann checklist Hi
    reply ann checklist to harbor/ann#1 Me
    run 3
    bar bo harbor
    settle
    """
  first_copy = "checklist/ann#2 re harbor/ann#1 after checklist/ann#1 (2 copies)"
  with_tool(() => {
    output = output_of(ann_and_cal, [steps], "--trace")
    expect rows_of("bo", output, "received").has(first_copy)
    expect rows_of("bo", output, "applied").has("checklist/ann#2 Me")
  })
}

test "a reply to an update that's lost, waiting or unwritten is refused" with scenarios {
  steps = """
    lose checklist/ann#1 to bo
    {writes("ann", "checklist", 2)}
    run 10
    reply bo checklist to checklist/ann#1 Yes
    reply bo checklist to checklist/ann#2 Yes
    reply bo checklist to checklist/bo#1 Yes
    write bo checklist Hello
    """
  refusals = """
      10  bo can't reply to checklist/ann#1: it isn't available
      10  bo can't reply to checklist/ann#2: it isn't available
      10  bo can't reply to checklist/bo#1: it isn't available
    """
  with_tool(() => {
    output = output_of(three_readers, [steps])
    expect output.starts_with("{refusals}\n== Tick 10 ==")
    expect rows_of("bo", output, "applied") == ["checklist/bo#1 Hello"]
    expect output_of(three_readers, [steps], "--trace").contains(refusals)
  })
}

test "a sealed update can't be answered until it's unsealed" with scenarios {
  steps = [restricted_question, "bar bo harbor", shared_answer, "admit bo harbor", shared_answer]
  with_tool(() => {
    output = output_of(three_readers, steps)
    expect output.lines()[1] == "  10  bo can't reply to harbor/ann#1: it isn't available"
    expect rows_of("bo", output, "applied")[2..] == ["checklist/bo#1 re harbor/ann#1: I will"]
  })
}

test "a reply is refused in a write's words if the device is down or barred" with scenarios {
  (step, printed) = each(
    ("crash bo", "bo can't write in checklist: the device is down"),
    (
      "bar bo checklist",
      "bo is barred from checklist\n   0  bo can't write in checklist: it's behind a wall",
    ),
  )
  with_tool(() => {
    expect output_of(three_readers, [step, answer]).starts_with("   0  {printed}\n== Tick 0 ==")
  })
}

test "a reply that's miswritten is a mistake, and nothing is run" with scenarios {
  (line, problem) = each(
    ("zed checklist to checklist/ann#1 Yes", "no device has that name"),
    ("bo orchard to checklist/ann#1 Yes", "no device sees that case"),
    (
      "bo checklist checklist/ann#1 I will",
      "expected a device, a case, `to`, an update and some text",
    ),
    ("bo checklist to checklist/ann#1", "expected a device, a case, `to`, an update and some text"),
    ("bo checklist to checklist/ann Yes", "expected an update such as checklist/ann#1"),
    ("bo checklist to checklist/ann#0 Yes", "expected an update such as checklist/ann#1"),
    ("bo checklist to checklist/zed#1 Yes", "no device has that name"),
    ("bo checklist to orchard/ann#1 Yes", "no device sees that case"),
  )
  with_tool(() => expect result_of(three_readers, ["reply {line}"]) == mistake(6, problem))
}
