// Makes a plan's relays and devices, and links them. This is where each wall is put up.
import ./access { Access, WallChange }
import ./clearance { Clearance }
import ./device { Device }
import ./link { Link }
import ./plan { Member, Plan }
import ./relay { Relay }

// What a node may be sent.
pub spec fn clearance_of(devices: Map<Text, Device>, node: Text) -> Clearance {
  if devices.get(node) is some(device) { :only(device.access) } else { :every_case }
}

// Each member has a device, which sees exactly that member's cases, but for any wall that has
// changed.
spec fn has_devices(staff: [Member], devices: Map<Text, Device>) -> Bool {
  every member in staff {
    devices.get(member.name) is some(device)
      and device.link.peer == member.relay
      and every case: Text {
        device.access.changed.has(case) or device.access.cases.has(case) == member.cases.has(case)
      }
  }
}

// Only its own relay has a link to a device, and that link has the device's own cases.
spec fn has_walls(relays: Map<Text, Relay>, devices: Map<Text, Device>) -> Bool {
  every name, relay in relays {
    relay.name == name and not devices.has(name) and every link in relay.links {
      (relays.has(link.peer) or devices.get(link.peer)?.link.peer == name)
        and identical(link.clearance, clearance_of(devices, link.peer))
    }
  }
}

// Each relay is linked to its own devices and to every other relay.
spec fn has_links(relays: Map<Text, Relay>, devices: Map<Text, Device>) -> Bool {
  (every name, device in devices {
    device.name == name and relays.get(device.link.peer) is some(relay) and relay.is_linked_to(name)
  })
    and every name, relay in relays {
      every other, _ in relays { other == name or relay.is_linked_to(other) }
    }
}

pub spec fn is_wired(plan: Plan, relays: Map<Text, Relay>, devices: Map<Text, Device>) -> Bool {
  has_devices(plan.staff, devices) and has_walls(relays, devices) and has_links(relays, devices)
}

pub spec fn is_blank_relay(relay: Relay) -> Bool {
  relay.journal.applied_and_waiting().is_empty()
    and every link in relay.links { link.confirmed.is_empty() }
}

pub spec fn is_blank_device(device: Device) -> Bool {
  device.journal.applied_and_waiting().is_empty()
    and device.link.confirmed.is_empty()
    and device.writes.is_empty()
    and device.access.changed.is_empty()
}

pub fn set_up(plan: Plan) -> (Map<Text, Relay>, Map<Text, Device>) {
  proved require plan.is_valid()
  claim is_wired(plan, result.0, result.1)
  claim every _, relay in result.0 { is_blank_relay(relay) }
  claim every _, device in result.1 { is_blank_device(device) }

  var relays = Map<Text, Relay>(), devices = Map<Text, Device>()
  for at, name in plan.relays {
    invariant every each: Text { relays.has(each) == plan.relays[..at].has(each) }
    invariant every each, relay in relays { is_meshed(relay, each, plan.relays) }

    relays[name] = meshed_relay(name, plan.relays)
  }

  for at, member in plan.staff {
    invariant every each: Text { relays.has(each) == plan.relays.has(each) }
    invariant every name, _ in devices {
      any done in 0..at { plan.staff[done].name == name }
    }

    invariant has_devices(plan.staff[..at], devices)
    invariant has_walls(relays, devices)
    invariant has_links(relays, devices)

    cases = Set.of(member.cases)

    // allow(slow-guard): it runs only while the office is set up.
    relays[member.relay].connect(Link(member.name, :only(Access(member.name, cases))))
    devices[member.name] = Device(member.name, member.relay, cases)
  }

  (relays, devices)
}

spec fn is_meshed(relay: Relay, name: Text, names: [Text]) -> Bool {
  relay.name == name
    and is_blank_relay(relay)
    and (every link in relay.links { names.has(link.peer) and link.clearance is :every_case })
    and every other in names { other == name or relay.is_linked_to(other) }
}

// Makes a relay that's linked to all of the others.
fn meshed_relay(name: Text, names: [Text]) -> Relay {
  claim is_meshed(result, name, names)

  var relay = Relay(name)
  for other in names {
    // allow(slow-guard): it runs only while the office is set up.
    if other != name { relay.connect(Link(other, :every_case)) }
  }

  relay
}

// An office stays wired if one device's walls change, at both ends of its link.
pub proof fn stays_wired(
  plan: Plan,
  old_relays: Map<Text, Relay>,
  old_devices: Map<Text, Device>,
  relays: Map<Text, Relay>,
  devices: Map<Text, Device>,
  name: Text,
  change: WallChange,
) {
  require is_wired(plan, old_relays, old_devices), old_devices.has(name), devices.has(name)
  require devices[name].access.results_from(old_devices[name].access, change)
  require every each: Text {
    relays.has(each) == old_relays.has(each) and devices.has(each) == old_devices.has(each)
  }

  require every each, device in devices {
    old_devices.get(each) is some(was)
      and device.name == was.name
      and device.link.peer == was.link.peer
      and (each == name or identical(device.access, was.access))
  }

  require every each, relay in relays {
    old_relays.get(each) is some(was)
      and relay.name == was.name
      and relay.links.size == was.links.size
      and every at, link in relay.links {
        link.peer == was.links[at].peer
          and if each == old_devices[name].link.peer and link.peer == name {
            identical(link.clearance, :only(devices[name].access))
          } else {
            identical(link.clearance, was.links[at].clearance)
          }
      }
  }

  claim is_wired(plan, relays, devices)

  prove every each, was in old_relays {
    every peer: Text {
      if was.is_linked_to(peer) { relays[each].is_linked_to(peer) }
    }
  }

  prove has_devices(plan.staff, devices)
  prove has_walls(relays, devices)
  prove has_links(relays, devices)
}
