// A slow, plain analysis that keeps invocations apart by just one of README.md's rules. The real
// one follows both, so it may never find something that this doesn't.
import ../app { Access, AllocationId, App, CallId, FieldId, GlobalId, RoutineId, Step, VariableId }

// The calls that led to a `costly` routine may be forgotten, and so may a `blurred` one's
// receivers and owners.
pub type Rule = nearest_calls(costly: Set<RoutineId>) | owners(blurred: Set<RoutineId>)

// Two invocations, or two objects, are kept apart if their labels differ.
type Label = List<Text>

data Frame { routine: RoutineId, label: Label }
data Instance { allocation: AllocationId, label: Label }
type Place = local(Frame, VariableId) | field(Instance, FieldId) | global(GlobalId)

type Model {
  rule: Rule,
  frames: Set<Frame> = Set(),
  held: Map<Place, Set<Instance>> = Map(),
  has_grown: Bool = true,
}

// The variables of one frame, with each `new` whose objects they may hold.
pub type Holdings = Set<(VariableId, AllocationId)>

pub fn holdings_by_frame(app: App, rule: Rule) -> List<Holdings> {
  var model = Model { rule }
  for routine in app.entry_points { model.frames.add(Frame { routine, label: [] }) }
  while replace(edit model.has_grown, false) {
    for frame in model.frames.keys() {
      for step in app.routines[frame.routine].steps { model.step(app, frame, step) }
    }

    for place in model.held.keys() {
      :local(frame, variable) = place else continue
      for object in model.held[place].keys() {
        for access in app.variables[variable].accesses { model.access(app, frame, object, access) }
      }
    }
  }

  var found = Map<Frame, Holdings>()
  for place, objects in model.held {
    :local(frame, variable) = place else continue
    for object in objects {
      found.get_or_insert(frame, Set()).add((variable, object.allocation))
    }
  }

  found.values()
}

fn Model.callee_label(self, caller: Frame, call: CallId, receiver: Instance?) -> Label {
  site: Label = ["call {Int(call)}"]
  if @rule is :owners(_) and receiver is some(object) {
    made_at: Label = ["new {Int(object.allocation)}"]

    // The padding keeps the call out of the first two places, which are an object's label.
    return made_at + object.label + ["", ""] + site
  }

  site + caller.label.first_items(2)
}

fn Model.object_label(self, maker: Frame) -> Label {
  copy maker.label.first_items(if @rule is :owners(_) { 2 } else { 3 })
}

fn Model.step(edit self, app: App, frame: Frame, step: Step) {
  match step {
    :allocate(into, allocation) =>
      @add(:local(frame, into), Instance { allocation, label: @object_label(frame) })
    :assign(into, from) => @move(:local(frame, from), :local(frame, into))
    :read_global(into, global) => @move(:global(global), :local(frame, into))
    :write_global(global, from) => @move(:local(frame, from), :global(global))
    :call(call, routine) => @call(app, frame, call, routine, none)
  }
}

fn Model.access(edit self, app: App, frame: Frame, object: Instance, access: Access) {
  match access {
    :load(into, field) => @move(:field(object, field), :local(frame, into))
    :store(field, from) => @move(:local(frame, from), :field(object, field))
    :invoke(call, method) => {
      class = app.classes[app.allocations[object.allocation].class]
      if class.methods.get(method) is some(routine) { @call(app, frame, call, routine, object) }
    }
  }
}

fn Model.call(edit self, app: App, caller: Frame, id: CallId, routine: RoutineId, this: Instance?) {
  is_forgotten = match @rule {
    :nearest_calls(forgotten) | :owners(forgotten) => forgotten.has(routine)
  }

  callee = Frame { routine, label: if is_forgotten { [] } else { @callee_label(caller, id, this) } }
  if @frames.add(callee) { @has_grown = true }

  call = app.calls[id]
  target = app.routines[routine]
  if this is some(object) { @add(:local(callee, target.this), object) }
  for i, argument in call.arguments.first_items(target.parameters.size) {
    @move(:local(caller, argument), :local(callee, target.parameters[i]))
  }

  @move(:local(callee, target.returned), :local(caller, call.returned))
}

fn Model.move(edit self, from: Place, into: Place) {
  for object in (@held.get(from) else return).keys() { @add(into, object) }
}

fn Model.add(edit self, place: Place, object: Instance) {
  if @held.get_or_insert(place, Set()).add(object) { @has_grown = true }
}
