// Which identifiers may go out on a link to its peer, and which may come in from it. The spec
// functions say what may, and `lets_out` and `lets_in` are the code that decides.
import ./access { Access }
import ./ancestry { is_part_of }
import ./update { Message, Update, UpdateId }
import ./wall

// What the peer may see: everything if it's a relay, or its own cases if it's a device.
pub type Clearance = every_case | only(Access)

pub spec fn Clearance.may_go_out(self, id: UpdateId) -> Bool {
  if self is :only(access) { access.cases.has(id.case) } else { true }
}

pub spec fn Clearance.update_may_go_out(self, update: Update) -> Bool {
  @may_go_out(update.id)
    and (every id in update.after { @may_go_out(id) })
    and if update.re is some(mark) { @may_go_out(mark.value) }
}

pub spec fn Clearance.message_may_go_out(self, message: Message) -> Bool {
  match message {
    :update(update) => @update_may_go_out(update)
    :ack(id) => @may_go_out(id)
    :tally(_) => true
  }
}

// A device may name the cases that it used to see, since its writes there still have to get out,
// and its later ones follow them.
pub spec fn Clearance.may_come_in(self, id: UpdateId) -> Bool {
  if self is :only(access) { access.cases.has(id.case) or access.changed.has(id.case) }
}

pub spec fn Clearance.message_may_come_in(self, message: Message) -> Bool {
  match message {
    :update(update) => @may_come_in(update.id)
      and (every id in update.after { @may_come_in(id) })
      and if update.re is some(mark) { @may_come_in(mark.value) }
    :ack(id) => @may_come_in(id)
    :tally(_) => true
  }
}

// Whether an update is one of the history's, in the form in which this peer should get it.
pub spec fn Clearance.is_true_copy(self, history: [Update], update: Update) -> Bool {
  match self {
    :every_case => history.has(update)
    :only(access) => wall.is_rewritten(history, access, update)
  }
}

pub proof fn stays_true_copy(
  clearance: Clearance,
  history: [Update],
  whole: [Update],
  update: Update,
) {
  require is_part_of(history, whole), clearance.is_true_copy(history, update)
  claim clearance.is_true_copy(whole, update)

  if clearance is :only(access) { wall.stays_rewritten(history, whole, access, update) }
}

pub fn Clearance.lets_out(self, id: UpdateId) -> Bool {
  claim result == @may_go_out(id)

  match self {
    :every_case => true
    :only(access) => access.sees(id)
  }
}

pub fn Clearance.lets_in(self, message: Message) -> Bool {
  claim result == @message_may_come_in(message)

  match self {
    :every_case => true
    :only(access) => message.names_only(id => access.has_seen(id))
  }
}

pub fn Clearance.access(self) -> read Access {
  proved require self is :only(_)

  :only(access) = self else panic("only a device has walls")
  access
}
