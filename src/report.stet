// Describes an office: what each device received, applied and is waiting for.
import unicode
import ./device { Device }
import ./journal { Journal }
import ./office { Event, Office }
import ./relay { Relay }
import ./update { Update, UpdateId, list_ids }

data Receipt { update: Update, copies: Int = 0 }

// The updates that have reached each node, in order of first arrival. This is the observer's record
// and not the node's, so a crash doesn't erase it.
pub type Receipts { by_node: Map<Text, Map<UpdateId, Receipt>> = Map() }

pub fn Receipts.new() -> Receipts { Receipts {} }

pub fn Receipts.record(edit self, event: Event) {
  if event is :received(envelope) and envelope.message is :update(update) {
    edit received = @by_node.get_or_insert(envelope.to, Map())
    received.get_or_insert_by(update.id, () => Receipt { update }).copies += 1
  }
}

pub fn describe(office: Office, receipts: Receipts) -> List<Text> {
  var lines: List<Text> = ["== Tick {office.now} =="]
  for _, relay in office.relays { lines += relay_lines(office, relay) }
  for _, device in office.devices {
    lines.push("")
    lines += device_lines(office, device, receipts)
  }

  lines
}

fn relay_lines(office: Office, relay: Relay) -> List<Text> {
  count = relay.journal.applied.size.with_noun("update", "updates")
  var lines: List<Text> = ["relay {node_name(office, relay.name)} has applied {count}"]
  if not relay.journal.waiting.is_empty() {
    lines += section("waiting", waiting_rows(relay.journal))
  }

  lines
}

fn device_lines(office: Office, device: Device, receipts: Receipts) -> List<Text> {
  cases = if device.access.cases.is_empty() {
    "nothing"
  } else {
    device.access.cases.keys().join(", ")
  }

  var lines: List<Text> = ["{node_name(office, device.name)} at {device.link.peer} sees {cases}"]
  lines += section("received", received_rows(receipts, device.name))
  lines += section("applied", applied_rows(device))
  sealed = sealed_rows(device)
  if not sealed.is_empty() { lines += section("sealed", sealed) }
  lines += section("waiting", waiting_rows(device.journal))
  lines
}

fn node_name(office: Office, name: Str) -> Text {
  if office.is_down(name) { "{name} (down)" } else { name }
}

fn received_rows(receipts: Receipts, node: Str) -> List<List<Text>> {
  received = receipts.by_node.get(node) else return []
  received.map((id, receipt) => {
    copies = if receipt.copies > 1 { " ({receipt.copies} copies)" } else { "" }
    row(id, "{receipt.update.references()}{copies}")
  })
}

fn applied_rows(device: Device) -> List<List<Text>> {
  device.journal.applied.filter_map(update => {
    if device.access.sees(update.id) { applied_row(update) } else { none }
  })
}

fn applied_row(update: Update) -> List<Text> {
  mark = update.re else return row(update.id, update.text)
  row(update.id, "re {mark.value}: {update.text}")
}

fn sealed_rows(device: Device) -> List<List<Text>> {
  device.journal.applied.filter_map(update => {
    if device.access.sees(update.id) { none } else { ["{update.id}"] }
  })
}

fn waiting_rows(journal: Journal) -> List<List<Text>> {
  journal.waiting.map(held => row(held.id, "for {list_ids(journal.missing(held))}"))
}

fn row(id: UpdateId, detail: Str) -> List<Text> { ["{id}", detail] }

// Lines the rows up, with the title beside the first.
fn section(title: Str, rows: [List<Text>]) -> List<Text> {
  body = if rows.is_empty() { "nothing" } else { unicode.format_table(rows, []) }
  var lines = List<Text>()
  for at, line in body.lines() {
    label = if at == 0 { title } else { "" }
    lines.push("  {label.pad_end(10)}{line}")
  }

  lines
}
