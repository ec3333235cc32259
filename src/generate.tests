import ./script

fn script_text(options: Options) -> Text {
  var text = ""
  write_script(options, line => text.add("{line}\n"))
  text
}

type Small = Int where 0 <= it <= 20

test "a generated script parses, and has the sizes that were asked for" (
  seed: Int,
  relays: Small,
  devices: Small,
  cases: Small,
  writes: Small,
) {
  options = Options { seed, relays: relays + 1, devices: devices + 1, cases, writes }
  parsed = script.parse(script_text(options))
  expect parsed.plan.relays.size == relays + 1 and parsed.plan.staff.size == devices + 1

  permitted_writes = parsed.steps.count(step => {
    :act(:write(author, case, _, none)) = step else return false
    parsed.plan.member(author) is some(member) and member.cases.has(case)
  })

  expect permitted_writes == writes
}

test "the fault rates go into the script" {
  text = script_text(Options { loss: 1, repeat: 2, crash: 3, delay: 4 })
  expect text.contains("\nfaults loss 1% repeat 2% crash 3% delay 4\n")
}

expect script_text(Options { seed: 1 }) != script_text(Options { seed: 2 })
