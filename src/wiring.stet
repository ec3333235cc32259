// Makes a plan's relays and devices, and links them. This is where each wall is put up.
import ./access { Access }
import ./device { Device }
import ./link { Clearance, Link }
import ./plan { Member, Plan }
import ./relay { Relay }

// What a node may be sent.
pub spec fn clearance_of(devices: Map<Text, Device>, node: Text) -> Clearance {
  if devices.get(node) is some(device) { :only(device.access) } else { :every_case }
}

// Each member has a device, which sees exactly that member's cases.
spec fn has_devices(staff: [Member], devices: Map<Text, Device>) -> Bool {
  every member in staff {
    devices.get(member.name) is some(device)
      and device.link.peer == member.relay
      and every case: Text { device.access.cases.has(case) == member.cases.has(case) }
  }
}

// A relay's link to a device has that device's own cases.
spec fn has_walls(relays: Map<Text, Relay>, devices: Map<Text, Device>) -> Bool {
  every name, relay in relays {
    relay.name == name and not devices.has(name) and every link in relay.links {
      (relays.has(link.peer) or devices.has(link.peer))
        and identical(link.clearance, clearance_of(devices, link.peer))
    }
  }
}

// Each relay is linked to its own devices and to every other relay.
spec fn has_links(relays: Map<Text, Relay>, devices: Map<Text, Device>) -> Bool {
  (every name, device in devices {
    device.name == name and relays.get(device.link.peer) is some(relay) and relay.is_linked_to(name)
  })
    and every name, relay in relays {
      every other, _ in relays { other == name or relay.is_linked_to(other) }
    }
}

pub spec fn is_wired(plan: Plan, relays: Map<Text, Relay>, devices: Map<Text, Device>) -> Bool {
  has_devices(plan.staff, devices) and has_walls(relays, devices) and has_links(relays, devices)
}

pub spec fn is_blank_relay(relay: Relay) -> Bool {
  relay.journal.held().is_empty() and every link in relay.links { link.confirmed.is_empty() }
}

pub spec fn is_blank_device(device: Device) -> Bool {
  device.journal.held().is_empty() and device.link.confirmed.is_empty()
}

pub fn set_up(plan: Plan) -> (Map<Text, Relay>, Map<Text, Device>) {
  proved require plan.is_valid()
  claim is_wired(plan, result.0, result.1)
  claim every _, relay in result.0 { is_blank_relay(relay) }
  claim every _, device in result.1 { is_blank_device(device) }

  var relays = Map<Text, Relay>(), devices = Map<Text, Device>()
  for at, name in plan.relays {
    invariant every each: Text { relays.has(each) == plan.relays[..at].has(each) }
    invariant every each, relay in relays { is_meshed(relay, each, plan.relays) }

    relays[name] = meshed_relay(name, plan.relays)
  }

  for at, member in plan.staff {
    invariant every each: Text { relays.has(each) == plan.relays.has(each) }
    invariant every name, _ in devices {
      any done in 0..at { plan.staff[done].name == name }
    }

    invariant has_devices(plan.staff[..at], devices)
    invariant has_walls(relays, devices)
    invariant has_links(relays, devices)

    cases = Set.of(member.cases)

    // allow(slow-guard): it runs only while the office is set up.
    relays[member.relay].connect(Link(member.name, :only(Access(member.name, cases))))
    devices[member.name] = Device(member.name, member.relay, cases)
  }

  (relays, devices)
}

spec fn is_meshed(relay: Relay, name: Text, names: [Text]) -> Bool {
  relay.name == name
    and is_blank_relay(relay)
    and (every link in relay.links { names.has(link.peer) and link.clearance is :every_case })
    and every other in names { other == name or relay.is_linked_to(other) }
}

// Makes a relay that's linked to all of the others.
fn meshed_relay(name: Text, names: [Text]) -> Relay {
  claim is_meshed(result, name, names)

  var relay = Relay(name)
  for other in names {
    // allow(slow-guard): it runs only while the office is set up.
    if other != name { relay.connect(Link(other, :every_case)) }
  }

  relay
}
