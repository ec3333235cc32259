// Checks the rules in NOTES.md on whole offices, under every kind of fault. The model works out the
// true order from what each author had applied when they wrote, and not from any prerequisites.
import random
import ./access { WallChange }
import ./network { Faults }
import ./office { Action, Event, Office }
import ./plan { Member, Plan }
import ./timeline
import ./update { Envelope, Mark, Update, UpdateId }

data Model {
  cases_of: Map<Text, List<Text>>,
  applied: Map<Text, List<UpdateId>>,
  admitted: Set<(Text, Text)> = Set(),  // Each device, and a case that it has been let into.
  ancestors: Map<UpdateId, Set<UpdateId>> = Map(),
  texts: Map<UpdateId, Text> = Map(),
  marks: Map<UpdateId, Mark> = Map(),
  shown_marks: Map<(Text, UpdateId), Mark> = Map(),  // By device, as it applied each reply.
  waits: Int = 0,
}

fn Model.new(plan: Plan) -> Model {
  Model {
    cases_of: Map.of(plan.staff, member => (member.name, member.cases)),
    applied: Map.of(plan.staff, member => (member.name, List<UpdateId>())),
  }
}

fn Model.sees(self, device: Str, id: UpdateId) -> Bool { @cases_of[device].has(id.case) }

fn Model.was_admitted(self, device: Text, id: UpdateId) -> Bool { @admitted.has((device, id.case)) }

fn Model.visible_ancestors(self, device: Str, id: UpdateId) -> List<UpdateId> {
  @ancestors[id].keys().filter(ancestor => @sees(device, ancestor))
}

fn Model.visible_mark(self, device: Str, id: UpdateId) -> Mark? {
  mark = try @marks.get(id)
  if @sees(device, mark.value) { mark } else { none }
}

fn Model.observe(edit self, event: Event) {
  match event {
    :wrote(update) => @record_write(update)
    :changed_wall(device, :bar(case)) => @cases_of[device].retain(each => each != case)
    :changed_wall(device, :admit(case)) => {
      @cases_of[device].push(case)
      @admitted.add((device, case))
    }
    :received(envelope) | :lost(envelope) if @cases_of.has(envelope.to) => @check_message(envelope)
    :applied(node, id) if @cases_of.has(node) => @record_applied(node, id)
    :waiting(node, id, missing) if @cases_of.has(node) => {
      needed = @visible_ancestors(node, id).filter(ancestor => not @applied[node].has(ancestor))
      expect not missing.is_empty() and missing.all(awaited => needed.has(awaited))
      @waits += 1
    }
    else => {}
  }
}

fn Model.record_write(edit self, update: Update) {
  var past = Set<UpdateId>()
  for id in @applied[update.id.author] {
    past.add(id)
    past.add_all(@ancestors[id])
  }

  @ancestors[update.id] = past
  @texts[update.id] = update.text
  if update.re is some(mark) { @marks[update.id] = mark }
  @record_applied(update.id.author, update.id)
}

fn Model.record_applied(edit self, device: Str, id: UpdateId) {
  expect @sees(device, id) and not @applied[device].has(id)

  // Only a device's own write can go ahead of history, and only in a case that it was admitted to.
  expect @visible_ancestors(device, id).all(ancestor => {
    @applied[device].has(ancestor) or (id.author == device and @was_admitted(device, ancestor))
  })

  @applied[device].push(id)
  if @visible_mark(device, id) is some(mark) { @shown_marks[(device, id)] = mark }
}

fn Model.check_message(self, envelope: Envelope) {
  match envelope.message {
    :ack(id) => expect @sees(envelope.to, id)
    :tally(count) => expect count <= @texts.count((id, _) => id.author == envelope.to)
    :update(update) => {
      expect @sees(envelope.to, update.id) and update.text == @texts[update.id]
      expect update.re == @visible_mark(envelope.to, update.id)

      visible = @visible_ancestors(envelope.to, update.id)
      var expected = Set.of(@latest(visible))
      for _, in_case in visible
          .filter(id => @was_admitted(envelope.to, id))
          .group_by(id => id.case) {
        expected.extend(@latest(in_case.filter(id => id.author != envelope.to)))
      }

      expect update.after == expected.keys().sorted()
    }
  }
}

fn Model.latest(self, ids: [UpdateId]) -> List<UpdateId> {
  ids.filter(id => not ids.any(other => @ancestors[other].has(id)))
}

fn Model.check_devices(self, office: Office) {
  for name, device in office.devices {
    expect device.journal.applied.map(update => update.id) == @applied[name]
    expect device.journal.applied.all(update => update.text == @texts[update.id])
    expect device.journal.applied.all(update => update.re == @shown_marks.get((name, update.id)))
    expect device.access.cases.keys() == @cases_of[name]
    for held in device.journal.waiting {
      expect @sees(name, held.id) and held.after.all(id => @sees(name, id))
      expect @visible_ancestors(name, held.id).any(id => not @applied[name].has(id))
    }
  }
}

const cases: List<Text> = ["checklist", "harbor", "orchard"]

fn random_plan(edit rng: random.Rng) -> Plan {
  relays = List.filled_by(rng.between(1, 3), at => "relay{at}")
  staff = List.filled_by(rng.between(2, 5), at => Member {
    name: "device{at}",
    relay: pick(edit rng, relays),
    cases: cases.filter(_ => rng.chance(0.65)),
  })

  Plan { relays, staff }
}

fn pick<T: Copy>(edit rng: random.Rng, items: [T]) -> T { items[rng.below(items.size)] }

fn random_action(edit rng: random.Rng, plan: Plan, written: [UpdateId]) -> Action {
  devices = plan.staff.map(member => member.name)
  node = pick(edit rng, plan.relays + devices)
  match rng.below(24) {
    0 => :set_faults(Faults {
      loss: rng.below(80),
      repeat: rng.below(101),
      crash: rng.below(10),
      delay: rng.below(12),
    })
    1 => :block(:between(node, pick(edit rng, plan.relays)))
    2 | 3 if written.last() is some(id) => :block(:update_to(id, node))
    4 => :heal
    5 => :crash(node)
    6..=8 => :restart(node)
    9..=14 => :run(rng.between(1, 8))
    else => :write(pick(edit rng, devices), pick(edit rng, cases), "text {written.size}", none)
  }
}

fn random_wall_change(edit rng: random.Rng, plan: Plan) -> Action {
  case = pick(edit rng, cases)
  change: WallChange = if rng.chance(0.5) { :bar(case) } else { :admit(case) }
  :change_wall(pick(edit rng, plan.staff).name, change)
}

fn events_of(edit office: Office, action: Action) -> List<(Int, Event)> {
  var events = List<(Int, Event)>()
  office.perform(action, (tick, event) => events.push((tick, event)))
  events
}

// An office, the model that checks it, and the source of the choices that are made in it.
data Run { plan: Plan, office: Office, model: Model, rng: random.Rng }

// The plan is random unless one is given.
fn Run.new(seed: Int, take given: Plan? = none) -> Run {
  var rng = random.new(seed)
  plan = given else random_plan(edit rng)
  Run { plan, office: Office(plan, seed), model: Model(plan), rng }
}

// Walls change at every nth step, if at all.
fn Run.choose_action(edit self, step: Int, change_every: Int?) -> Action {
  if change_every is some(nth) and step % nth == 0 {
    random_wall_change(edit @rng, @plan)
  } else {
    random_action(edit @rng, @plan, @model.texts.keys())
  }
}

fn Run.perform(edit self, action: Action) {
  @office.perform(action, (_, event) => @model.observe(event))
}

fn Run.check_devices(self) { @model.check_devices(@office) }

fn Run.check_catching_up(edit self) {
  @perform(:settle)
  for name, applied in @model.applied {
    expect applied.filter(id => @model.sees(name, id)).sorted()
      == @model.texts.keys().filter(id => @model.sees(name, id)).sorted()
  }

  // Once the late copies have arrived and been answered, the network falls silent.
  @perform(:run(20))
  @office.perform(:run(20), (tick, _) => panic("something happened at tick {tick}"))
  @check_devices()
}

// Returns how many times a device had to wait.
fn check_random_run(seed: Int, change_every: Int? = none) -> ignorable Int {
  var run = Run(seed)
  for step in 1..=120 {
    action = run.choose_action(step, change_every)
    run.perform(action)
    run.check_devices()
  }

  run.check_catching_up()
  run.model.waits
}

test "the rules hold in a random office with random faults" (seed: Int) { check_random_run(seed) }

test "the rules hold in 200 fixed runs, and in most of them a device has to wait" {
  expect List.filled_by(200, seed => check_random_run(seed)).count(waits => waits > 0) > 100
}

test "the rules hold in a random office whose walls change" (seed: Int) {
  check_random_run(seed, 6)
}

test "the rules hold in 300 fixed runs whose walls change, seldom or often" {
  change_every = each(3, 8, 25)
  for seed in 0..100 { check_random_run(seed, change_every) }
}

// Mostly an update that the author has applied, which may be sealed.
fn random_mark(edit rng: random.Rng, model: Model, author: Str) -> Mark? {
  ids = if rng.chance(0.8) { model.applied[author] } else { model.texts.keys() }
  Box.of(try rng.choice(ids))
}

fn without_mark(line: Str) -> Text {
  (before, some(rest)) = line.cut_text(" re ") else return line
  "{before} {rest.cut(' ').1 else panic("prerequisites follow a mark")}"
}

// Plays a run with replies beside a twin, which has a write for each reply that should be accepted,
// and nothing for the others. Returns how many times a device applied a reply without its mark.
fn check_replies(seed: Int) -> ignorable Int {
  var run = Run(seed), twin = Office(run.plan, seed)
  for step in 1..=160 {
    plain = run.choose_action(step, change_every: 8)
    var action = plain, re: Mark? = none
    if plain is :write(author, case, text, _) and run.rng.chance(0.7) {
      re = random_mark(edit run.rng, run.model, author)
      action = :write(author, case, text, re)
      model = run.model
      if re is some(mark)
          and not run.office.is_down(author)
          and model.cases_of[author].has(case)
          and not (model.applied[author].has(mark.value) and model.sees(author, mark.value)) {
        refusal = Event.refused(author, case, :unavailable(mark.value))
        expect events_of(edit run.office, action) == [(twin.now, refusal)]
        continue
      }
    }

    events = events_of(edit run.office, action)
    for _, (_, event) in events {
      if event is :wrote(update) { expect update.re == re }
      run.model.observe(event)
    }

    run.check_devices()
    expect events.map(((tick, event)) => without_mark(timeline.line(tick, event)))
      == events_of(edit twin, plain).map(((tick, event)) => timeline.line(tick, event))
  }

  run.check_catching_up()
  model = run.model
  model.applied.values().sum(ids => ids.count(id => model.marks.has(id))) - model.shown_marks.size
}

test "replies keep the rules, and run just as writes would but for their marks" (seed: Int) {
  check_replies(seed)
}

test "replies keep the rules in 100 fixed runs, and in most of them a mark is withheld" {
  expect List.filled_by(100, seed => check_replies(seed)).count(withheld => withheld > 0) > 50
}

// The random offices seldom have 32 updates outstanding on one link, so this one is given more.
fn check_long_backlogs(seed: Int, changes_per_burst: Int) {
  staff: List<Member> = [
    Member { name: "ann", relay: "north", cases: ["checklist", "harbor"] },
    Member { name: "bo", relay: "south", cases: ["harbor", "orchard"] },
    Member { name: "dee", relay: "south", cases: ["checklist", "orchard"] },
  ]
  plan = Plan { relays: ["north", "south"], staff }
  var run = Run(seed, plan)
  var actions: List<Action> = [:set_faults(Faults { loss: 20, repeat: 20, crash: 5, delay: 3 })]
  for member in staff {
    actions.push(:restart(member.name))
    for _ in 0..40 {
      actions.push(
        :write(member.name, pick(edit run.rng, member.cases), "text {actions.size}", none)
      )
    }

    for _ in 0..changes_per_burst {
      actions += [random_wall_change(edit run.rng, plan), :run(run.rng.below(3))]
    }

    actions.push(:run(run.rng.between(1, 20)))
  }

  for action in actions { run.perform(action) }
  run.check_devices()
  run.check_catching_up()
}

test "the rules hold while long backlogs drain through crashes" (seed: Int) {
  check_long_backlogs(seed, 0)
}

test "the rules hold while long backlogs drain through changes of walls" (seed: Int) {
  check_long_backlogs(seed, 4)
}

// Long runs of writes in one case make hidden histories that a relay skips, and doesn't walk.
fn check_hidden_histories(seed: Int) {
  var run = Run(seed)
  for step in 1..=90 {
    action = run.choose_action(step, change_every: 15)
    repeats = if action is :write(_, "harbor", _, _) { run.rng.between(5, 25) } else { 1 }
    for _ in 0..repeats { run.perform(action) }
    run.check_devices()
  }

  run.check_catching_up()
}

test "the rules hold when the order passes through long hidden histories" (seed: Int) {
  check_hidden_histories(seed)
}

// What the events have shown of one node's link to a peer.
data LinkModel {
  from: Text,
  to: Text,
  applied: List<UpdateId> = [],  // By the node, oldest first.
  confirmed: Set<UpdateId> = Set(),
  outstanding: Map<UpdateId, Int> = Map(),  // The tick at which each was last sent.
  crashed_at: Int = 0,
  due: Set<UpdateId> = Set(),  // What had to be sent at the last tick.
}

fn Model.may_get(self, node: Str, id: UpdateId) -> Bool {
  not @cases_of.has(node) or @sees(node, id)
}

fn LinkModel.observe(edit self, tick: Int, event: Event) {
  match event {
    :wrote(update) if update.id.author == @from => @applied.push(update.id)
    :applied(node, id) if node == @from => @applied.push(id)
    :changed_wall(device, _) if device == @to => @outstanding.clear()
    :crashed(node) if node == @from => @crashed_at = tick
    :received(envelope) if envelope.from == @to and envelope.to == @from => {
      match envelope.message {
        :update(update) => @confirm(update.id)
        :ack(id) => @confirm(id)
        :tally(count) => for id in @applied.filter(each => each.author == @from)[..count] {
          @confirm(id)
        }
      }
    }
    else => {}
  }
}

fn LinkModel.confirm(edit self, id: UpdateId) {
  @confirmed.add(id)
  @outstanding.swap_remove(id)
}

fn LinkModel.is_ready(self, model: Model, id: UpdateId) -> Bool {
  model.ancestors[id].all(ancestor => @confirmed.has(ancestor) or not model.may_get(@to, ancestor))
}

fn LinkModel.due_at(self, model: Model, tick: Int) -> Set<UpdateId> {
  needed = @applied.filter(id => model.may_get(@to, id) and not @confirmed.has(id))
  var due = Set<UpdateId>()
  for at, id in needed {
    is_resting = @outstanding.get(id) is some(sent) and @crashed_at < sent and tick < sent + 5
    if not is_resting and (at < 32 or @is_ready(model, id)) { due.add(id) }
  }

  due
}

// With no delays, what's sent at one tick arrives or is lost at the next, unless a change of walls
// withdraws it in between.
fn LinkModel.check_sent(edit self, tick: Int, next_events: [(Int, Event)]) {
  for _, (_, event) in next_events {
    if event is :changed_wall(device, _) and device == @to { @due.clear() }
    (:received(envelope) | :lost(envelope)) = event else continue
    if envelope.from == @from and envelope.to == @to and envelope.message is :update(update) {
      expect not @confirmed.has(update.id)
      @outstanding[update.id] = tick
      @due.swap_remove(update.id)
    }
  }

  expect @due.keys() == []
  for _, ids in @outstanding.keys().group_by(id => id.author) { expect ids.size <= 32 }
}

// A burst of writes, whose first update is kept from one or two nodes.
fn stuck_burst(edit rng: random.Rng, plan: Plan, written: [UpdateId]) -> List<Action> {
  author = pick(edit rng, plan.staff).name
  case = pick(edit rng, cases)
  number = 1 + written.count(id => id.author == author and id.case == case)
  nodes = plan.relays + plan.staff.map(member => member.name)
  first = UpdateId { case, author, number }
  List.filled_by(2, _ => Action.block(:update_to(first, pick(edit rng, nodes))))
    + List.filled(rng.between(25, 45), Action.write(author, case, "burst", none))
}

fn check_links(seed: Int, do_walls_change: Bool) {
  var run = Run(seed)
  plan = run.plan
  nodes = plan.relays + plan.staff.map(member => member.name)
  var links = nodes.flat_map(from => {
    nodes.filter(to => plan.are_linked(from, to)).map(to => LinkModel { from, to })
  })

  for round in 0..48 {
    written = run.model.texts.keys()
    var actions = if round % 12 == 0 { stuck_burst(edit run.rng, plan, written) } else { [] }
    match random_action(edit run.rng, plan, written) {
      :set_faults(faults) => actions.push(:set_faults(Faults { ..faults, delay: 0 }))
      :run(_) => {}
      other => actions.push(other)
    }

    if do_walls_change and round % 3 == 1 { actions.push(random_wall_change(edit run.rng, plan)) }

    var events = List<(Int, Event)>()
    for action in actions + [:run(1)] { events += events_of(edit run.office, action) }

    for _, (_, event) in events {
      if event is :wrote(_) | :applied(_, _) | :changed_wall(_, _) { run.model.observe(event) }
    }

    for edit link in links {
      link.check_sent(round, events)
      for _, (tick, event) in events { link.observe(tick, event) }
      if not run.office.is_down(link.from) { link.due = link.due_at(run.model, run.office.now) }
    }
  }
}

test "whatever is stuck, each link sends what's ready, and at most 32 by one author" (seed: Int) {
  check_links(seed, false)
}

test "while walls change, each link sends what's ready, and at most 32 by one author" (seed: Int) {
  check_links(seed, true)
}
