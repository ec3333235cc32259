import ./access { Access }
import ./samples { follow_up, note, opening }
import ./update { Message, Update }

fn south() -> Relay {
  var relay = Relay("south")
  relay.connect(Link("north", :every_case))
  relay.connect(Link("cal", :only(Access("cal", Set.of(["checklist"])))))
  relay.connect(Link("dee", :only(Access("dee", Set.of(["harbor"])))))
  relay
}

fn Relay.hear(edit self, update: Update) {
  @receive(Envelope { from: "north", to: @name, message: :update(update) })
}

fn messages_to(name: Str, envelopes: [Envelope]) -> List<Message> {
  envelopes.filter(envelope => envelope.to == name).map(envelope => envelope.message)
}

test "each device gets its own view of the same updates" {
  var relay = south()
  for update in [opening(), note(), follow_up()] { relay.hear(update) }
  sent = relay.send(0)
  rewritten = Update { ..follow_up(), after: [opening().id] }
  expect messages_to("cal", sent) == [:update(opening()), :update(rewritten)]
  expect messages_to("dee", sent) == [:update(Update { ..note(), after: [] })]
  expect messages_to("north", sent) == [:ack(opening().id), :ack(note().id), :ack(follow_up().id)]
}

test "a relay passes an update on only once it knows what that follows" {
  var relay = south()
  for update in [opening(), follow_up()] { relay.hear(update) }
  expect messages_to("cal", relay.send(0)) == [:update(opening())]

  relay.hear(note())
  expect messages_to("cal", relay.send(1)).map(message => message.subject())
    == [some(follow_up().id)]
}
