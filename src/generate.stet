// Makes up the script of a busy day in an office with random walls and an unreliable network.
import cli
import random { Rng }
import ./network { Percent }
import ./plan { Member, Plan }

type Count = Int where it >= 1

pub data Options {
  seed: Int = 1,         // chooses the walls and the writes
  relays: Count = 2,     // how many relays
  devices: Count = 4,    // how many devices
  cases: Size = 2,       // how many restricted cases, besides the shared checklist
  writes: Size = 12,     // how many updates the staff try to write
  loss: Percent = 25,    // the percentage of messages that are lost
  repeat: Percent = 10,  // the percentage of messages that are copied
  crash: Percent = 1,    // each node's chance of crashing at each tick, as a percentage
  delay: Size = 3,       // the most ticks that a message can be late by
}

pub Options is cli.Cli

const relay_names: List<Text> = ["north", "south", "east", "west"]
const staff_names: List<Text> = ["ann", "bo", "cal", "dee", "eli", "fay", "gus", "hana"]
const case_names: List<Text> = ["harbor", "orchard", "quarry", "mill", "depot", "lantern"]
const verbs: List<Text> = ["Request", "Review", "File", "Redact", "Amend", "Summarize"]
const papers: List<Text> = ["bail motion", "lab report", "witness list", "plea offer", "transcript"]

pub fn write_script<E>(options: Options, print: fn(Str) fails E) {
  var rng = random.new(options.seed)
  plan = random_plan(options, edit rng)
  for relay in plan.relays { print("relay {relay}") }
  for member in plan.staff {
    print("device {member.name} at {member.relay} sees {member.cases.join(" ")}")
  }

  Options { loss, repeat, crash, delay, .. } = options
  print("faults loss {loss}% repeat {repeat}% crash {crash}% delay {delay}")
  for _ in 0..options.writes {
    author = pick(edit rng, plan.staff)
    case = pick(edit rng, author.cases)
    print("write {author.name} {case} {pick(edit rng, verbs)} the {pick(edit rng, papers)}")
    print("run {rng.between(1, 5)}")
  }

  print("show")
  print("settle")
}

fn random_plan(options: Options, edit rng: Rng) -> Plan {
  relays = List.filled_by(options.relays, at => nth_name(relay_names, at))
  restricted = List.filled_by(options.cases, at => nth_name(case_names, at))
  staff = List.filled_by(options.devices, at => {
    var cases: List<Text> = ["checklist"]
    cases += restricted.filter(_ => rng.chance(0.5))
    Member { name: nth_name(staff_names, at), relay: relays[at % relays.size], cases }
  })

  Plan { relays, staff }
}

// Once the names run out, they're used again with a number, as in ann2.
fn nth_name(names: [Text], at: Int) -> Text {
  name = names[at % names.size]
  if at < names.size { name } else { "{name}{at / names.size + 1}" }
}

fn pick<T: Copy>(edit rng: Rng, items: [T]) -> T {
  rng.choice(items) else panic("there's always something to choose from")
}
