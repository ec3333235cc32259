// Describes an office's events, one line for each.
import ./office { Event }
import ./update { Envelope, list_ids }

pub fn line(tick: Int, event: Event) -> Text { "{tick}".pad_start(4) + "  " + sentence(event) }

fn sentence(event: Event) -> Text {
  match event {
    :wrote(update) => "{update.id.author} writes {update.id} {update.references()}: {update.text}"
    :refused(author, case, :down) => "{author} can't write in {case}: the device is down"
    :refused(author, case, :barred) => "{author} can't write in {case}: it's behind a wall"
    :refused(author, _, :unavailable(id)) => "{author} can't reply to {id}: it isn't available"
    :changed_wall(device, :bar(case)) => "{device} is barred from {case}"
    :changed_wall(device, :admit(case)) => "{device} is admitted to {case}"
    :received(envelope) => route(envelope)
    :lost(envelope) => "{route(envelope)} (lost)"
    :repeated(envelope) => "the network makes a copy of {route(envelope)}"
    :applied(node, id) => "{node} applies {id}"
    :waiting(node, id, missing) => "{node} holds {id}, waiting for {list_ids(missing)}"
    :crashed(node) => "{node} crashes"
    :restarted(node) => "{node} restarts"
  }
}

fn route(envelope: Envelope) -> Text {
  contents = match envelope.message {
    :update(update) => "{update.id} {update.references()}"
    :ack(id) => "ack {id}"
    :tally(count) => "ack your first {count.with_noun("write", "writes")}"
  }

  "{envelope.from} -> {envelope.to}: {contents}"
}
