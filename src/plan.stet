// Who is in an office. Every node has a different name, and every relay talks to every other.

pub data Member { name: Text, relay: Text, cases: List<Text> }
pub data Plan { relays: List<Text> = [], staff: List<Member> = [] }

// Each device has a name of its own, and a relay that exists.
pub spec fn Plan.is_valid(self) -> Bool {
  every at, member in @staff {
    @relays.has(member.relay)
      and not @relays.has(member.name)
      and every earlier in 0..at { @staff[earlier].name != member.name }
  }
}

pub fn Plan.member(self, name: Str) -> read Member? {
  @staff.first_where(member => member.name == name)
}

pub fn Plan.has_node(self, name: Str) -> Bool { @relays.has(name) or @member(name) is not none }

pub fn Plan.are_linked(self, one: Str, other: Str) -> Bool {
  if @member(one) is some(member) { return member.relay == other }
  if @member(other) is some(member) { return member.relay == one }
  one != other and @relays.has(one) and @relays.has(other)
}
