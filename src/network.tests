import ./samples { note, opening }

fn letter(from: Str, to: Str) -> Envelope { Envelope { from, to, message: :update(opening()) } }

fn network_with(faults: Faults) -> Network { Network { faults, rng: random.new(1) } }

fn Network.delivers(edit self, envelope: Envelope) -> Bool {
  _ = @send(envelope, 0)
  @arrivals(1) == [:delivered(envelope)]
}

test "with no faults, a message arrives once, at the next tick" {
  var network = network_with(Faults {})
  expect not network.send(letter("ann", "north"), 7)
  expect network.arrivals(7).is_empty()
  expect network.arrivals(8) == [:delivered(letter("ann", "north"))]
  expect network.in_transit.is_empty()
}

test "random faults happen at about their rates, and delays stay within their limit" {
  var network = network_with(Faults { loss: 30, repeat: 20, delay: 3 }), repeats = 0
  for _ in 0..1000 {
    if network.send(letter("ann", "north"), 0) { repeats += 1 }
  }

  by_tick = [1, 2, 3, 4].map(tick => network.arrivals(tick))
  expect 160 < repeats < 240
  expect by_tick.sum(arrivals => arrivals.size) == 1000 + repeats
  expect by_tick.all(arrivals => arrivals.size > 250)
  expect 300 < by_tick.sum(arrivals => arrivals.count(arrival => arrival is :lost(_))) < 420
}

test "a cut stops both directions between two nodes, until it's healed" {
  var network = network_with(Faults {})
  network.blocks.push(:between("ann", "north"))
  expect not network.delivers(letter("ann", "north"))
  expect not network.delivers(letter("north", "ann"))
  expect network.delivers(letter("north", "bo"))

  network.heal()
  expect network.delivers(letter("ann", "north"))
}

test "one update can be kept from one node" {
  var network = network_with(Faults {})
  network.blocks.push(:update_to(opening().id, "bo"))
  expect not network.delivers(letter("north", "bo"))
  expect network.delivers(letter("north", "cal"))
  expect network.delivers(Envelope { from: "north", to: "bo", message: :update(note()) })
}

test "a cut catches a message that's already on its way" {
  var network = network_with(Faults {})
  _ = network.send(letter("ann", "north"), 0)
  network.blocks.push(:between("ann", "north"))
  expect network.arrivals(1) == [:lost(letter("ann", "north"))]
}
