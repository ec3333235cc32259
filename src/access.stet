// Which cases a device sees, and which of its walls have changed. The device and its relay each
// have a copy on disk, and a change is made to both at once.
import ./update { Mark, Message, Update, UpdateId }

pub type WallChange = bar(case: Text) | admit(case: Text)

pub type Access {
  pub readonly device: Text,
  pub readonly cases: Set<Text>,
  pub readonly changed: Set<Text> = Set(),  // Those that it has ever been barred from or let into.
}

pub fn Access.new(device: Str, take cases: Set<Text>) -> Access { Access { device, cases } }

pub fn Access.sees(self, id: UpdateId) -> Bool { @cases.has(id.case) }

// Whether the device sees this update's case now, or did before a bar.
pub fn Access.has_seen(self, id: UpdateId) -> Bool { @sees(id) or @changed.has(id.case) }

// Whether the device sees this case because it was let in by an admit.
pub fn Access.is_admitted_to(self, case: Text) -> Bool { @cases.has(case) and @changed.has(case) }

// Whether the device has seen this case from the start, with no break.
pub spec fn Access.has_always_seen(self, case: Text) -> Bool {
  @cases.has(case) and not @changed.has(case)
}

// As much of an update's mark as the device may be sent.
pub spec fn Access.visible_mark(self, re: Mark?) -> Mark? {
  if re is some(mark) and @cases.has(mark.case) { re } else { none }
}

// Whether the device is sure to have applied an update's ancestor, if it has applied the update.
//
// That holds of its own writes, and in a case that it has always seen. In one that it was admitted
// to, the update may have been applied while the ancestor was hidden, unless they share the case.
// Even then it doesn't hold if the device wrote the update, since a write never waits.
pub spec fn Access.implies(self, update: UpdateId, ancestor: UpdateId) -> Bool {
  ancestor.author == @device
    or @has_always_seen(ancestor.case)
    or (update.case == ancestor.case and update.author != @device)
}

// Whether it's enough to name `update` as a prerequisite, and leave out this ancestor of it.
pub fn Access.can_stand_for(self, update: UpdateId, ancestor: UpdateId) -> Bool {
  claim result == @implies(update, ancestor)

  if @sees(ancestor) and not @changed.has(ancestor.case) { return true }
  ancestor.author == @device or (update.case == ancestor.case and update.author != @device)
}

// Whether the wall already stands as this change would leave it.
pub spec fn Access.agrees_with(self, change: WallChange) -> Bool {
  match change {
    :bar(case) => not @cases.has(case)
    :admit(case) => @cases.has(case)
  }
}

pub fn Access.is_changed_by(self, change: WallChange) -> Bool {
  claim result != @agrees_with(change)

  match change {
    :bar(case) => @cases.has(case)
    :admit(case) => not @cases.has(case)
  }
}

// Whether this differs from `before` by just the one change.
pub spec fn Access.results_from(self, before: Access, change: WallChange) -> Bool {
  @device == before.device and every each: Text {
    match change {
      :bar(case) => @cases.has(each) == (before.cases.has(each) and each != case)
        and @changed.has(each) == (before.changed.has(each) or each == case)
      :admit(case) => @cases.has(each) == (before.cases.has(each) or each == case)
        and @changed.has(each) == (before.changed.has(each) or each == case)
    }
  }
}

pub fn Access.apply(edit self, change: WallChange) {
  require @is_changed_by(change)
  claim @results_from(old self, change)

  match change {
    :bar(case) => {
      @cases.retain(each => each != case)
      @changed.add(case)
    }
    :admit(case) => {
      @cases.add(case)
      @changed.add(case)
    }
  }
}

pub spec fn WallChange.redacted(self, update: Update) -> Update {
  if update.re is some(mark) and self == :bar(mark.case) {
    Update { ..update, re: none }
  } else {
    update
  }
}

// Takes the mark off a reply that the device has yet to apply, if this change hides the update
// answered. That's done before `outdates` is asked, so a reply is dropped only if a write would be.
pub fn WallChange.redact(self, edit update: Update) {
  claim update == @redacted(old update)

  if self is :bar(case) and update.re is some(mark) and mark.case == case { update.re = none }
}

// Whether a message that was made for the device before this change is no longer fit for it.
pub fn WallChange.outdates(self, message: Message) -> Bool {
  match self {
    :bar(case) => not message.names_only(id => id.case != case)

    // Its prerequisites leave out any ancestors in the new case.
    :admit(_) => message is :update(_)
  }
}
