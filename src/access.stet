// Which cases a device sees, and which of its walls have changed. The device and its relay each
// have a copy on disk, and a change is made to both at once.
import ./update { Message, UpdateId }

pub type WallChange = bar(case: Text) | admit(case: Text)

pub type Access {
  pub readonly device: Text,
  pub readonly cases: Set<Text>,
  pub readonly changed: Set<Text> = Set(),  // Those that it has ever been barred from or let into.
}

pub fn Access.new(device: Str, take cases: Set<Text>) -> Access { Access { device, cases } }

pub fn Access.sees(self, id: UpdateId) -> Bool { @cases.has(id.case) }

// Whether the device sees this update's case now, or did before a bar.
pub fn Access.has_seen(self, id: UpdateId) -> Bool { @sees(id) or @changed.has(id.case) }

// Whether the device is sure to have applied an update's ancestor, if it has applied the update.
//
// That always holds of its own writes, and in a case that it has seen from the start. In one that
// it was admitted to, the update may have been applied while the ancestor was hidden, unless they
// share the case. Even then it doesn't hold if the device wrote the update, since a write never
// waits.
pub fn Access.can_stand_for(self, update: UpdateId, ancestor: UpdateId) -> Bool {
  ancestor.author == @device
    or (@sees(ancestor) and not @changed.has(ancestor.case))
    or (update.case == ancestor.case and update.author != @device)
}

pub fn Access.is_changed_by(self, change: WallChange) -> Bool {
  match change {
    :bar(case) => @cases.has(case)
    :admit(case) => not @cases.has(case)
  }
}

pub fn Access.apply(edit self, change: WallChange) {
  require @is_changed_by(change)

  match change {
    :bar(case) => {
      @cases.retain(each => each != case)
      @changed.add(case)
    }
    :admit(case) => {
      @cases.add(case)
      @changed.add(case)
    }
  }
}

// Whether a message that was made for the device before this change is no longer fit for it.
pub fn WallChange.outdates(self, message: Message) -> Bool {
  match self {
    :bar(case) => not message.names_only(id => id.case != case)

    // Its prerequisites leave out any ancestors in the new case.
    :admit(_) => message is :update(_)
  }
}
