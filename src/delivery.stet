// Why an office in which every link has caught up has delivered everything. Nothing here runs.
import ./device { Device }
import ./link { Link }
import ./plan { Plan }
import ./relay { Relay }
import ./update { Envelope, Update, UpdateId }
import ./wiring { is_wired }

pub spec fn has_applied(
  relays: Map<Text, Relay>,
  devices: Map<Text, Device>,
  node: Text,
  id: UpdateId,
) -> Bool {
  (relays.get(node) is some(relay) and relay.journal.has_applied(id))
    or (devices.get(node) is some(device) and device.journal.has_applied(id))
}

// Whatever a link has down as confirmed, its peer really has applied.
pub spec fn are_confirmations_true(relays: Map<Text, Relay>, devices: Map<Text, Device>) -> Bool {
  (every _, relay in relays {
    every link in relay.links {
      every id in link.confirmed { has_applied(relays, devices, link.peer, id) }
    }
  })
    and every _, device in devices {
      every id in device.link.confirmed { has_applied(relays, devices, device.link.peer, id) }
    }
}

// Whether the sender has applied what the message carries or acknowledges.
pub spec fn is_borne_out(
  relays: Map<Text, Relay>,
  devices: Map<Text, Device>,
  envelope: Envelope,
) -> Bool {
  match envelope.message {
    :update(update) => has_applied(relays, devices, envelope.from, update.id)
    :ack(id) => has_applied(relays, devices, envelope.from, id)
    :tally(count) => devices.get(envelope.to) is some(device)
      and count <= device.writes.size
      and every at, id in device.writes {
        at >= count or has_applied(relays, devices, envelope.from, id)
      }
  }
}

spec fn confirms_only(
  before: Link,
  after: Link,
  relays: Map<Text, Relay>,
  devices: Map<Text, Device>,
) -> Bool {
  after.peer == before.peer and every id in after.confirmed {
    before.confirmed.has(id) or has_applied(relays, devices, after.peer, id)
  }
}

// A message confirms only what its sender has applied.
pub proof fn confirmations_stay_true(
  old_relays: Map<Text, Relay>,
  old_devices: Map<Text, Device>,
  relays: Map<Text, Relay>,
  devices: Map<Text, Device>,
) {
  require are_confirmations_true(old_relays, old_devices)
  require every name: Text {
    every id: UpdateId {
      if has_applied(old_relays, old_devices, name, id) { has_applied(relays, devices, name, id) }
    }
  }

  require every name, relay in relays {
    old_relays.get(name) is some(was)
      and was.links.size == relay.links.size
      and every at, link in relay.links {
        confirms_only(was.links[at], link, old_relays, old_devices)
      }
  }

  require every name, device in devices {
    old_devices.get(name) is some(was)
      and confirms_only(was.link, device.link, old_relays, old_devices)
  }

  claim are_confirmations_true(relays, devices)
}

// Every device has applied every update in its cases.
pub spec fn is_all_delivered(written: [Update], devices: Map<Text, Device>) -> Bool {
  every update in written {
    every _, device in devices {
      if device.access.cases.has(update.id.case) { device.journal.has_applied(update.id) }
    }
  }
}

// An update has reached its author's relay, so every other relay, and so each device that sees it.
pub proof fn all_is_delivered(
  plan: Plan,
  written: [Update],
  relays: Map<Text, Relay>,
  devices: Map<Text, Device>,
) {
  require is_wired(plan, relays, devices), are_confirmations_true(relays, devices)
  require every update in written {
    devices.get(update.id.author) is some(author) and author.journal.applied.has(update)
  }

  require every _, device in devices { device.link.has_all_confirmed(device.journal.applied) }
  require every _, relay in relays {
    every link in relay.links { link.has_all_confirmed(relay.journal.applied) }
  }

  claim is_all_delivered(written, devices)

  prove every update in written {
    any _, relay in relays { relay.journal.has_applied(update.id) }
  }

  prove every _, relay in relays {
    every link in relay.links {
      every update in relay.journal.applied {
        if link.clearance.may_go_out(update.id) {
          has_applied(relays, devices, link.peer, update.id)
        }
      }
    }
  }

  prove every _, relay in relays {
    every update in relay.journal.applied {
      every _, other in relays { other.journal.has_applied(update.id) }
    }
  }

  prove every name, device in devices {
    every update in written {
      if device.access.cases.has(update.id.case) { device.journal.has_applied(update.id) }
    }
  } by {
    reaches_device(plan, relays, devices, name, update.id)
  }
}

proof fn reaches_device(
  plan: Plan,
  relays: Map<Text, Relay>,
  devices: Map<Text, Device>,
  name: Text,
  id: UpdateId,
) {
  require is_wired(plan, relays, devices), are_confirmations_true(relays, devices)
  require devices.has(name), devices[name].access.cases.has(id.case)
  require every _, relay in relays {
    relay.journal.has_applied(id)
      and every link in relay.links { link.has_all_confirmed(relay.journal.applied) }
  }

  claim devices[name].journal.has_applied(id)

  spec relay = relays[devices[name].link.peer]
  prove relay.is_linked_to(name) and not relays.has(name)
  prove every link in relay.links {
    if link.peer == name { link.clearance.may_go_out(id) and link.confirmed.has(id) }
  }
}
