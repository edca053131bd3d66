// A slow, plain analysis that keeps uses of shared code apart by just one of README.md's rules. The
// real one follows both, so it may never find something that this doesn't.
import ../app { Access, AllocationId, App, CallId, FieldId, GlobalId, RoutineId, Step, VariableId }

// The calls that led to a `recursive` routine may be forgotten, and so may a `blurred` one's
// receivers and owners.
pub type Rule = nearest_calls(recursive: Set<RoutineId>) | owners(blurred: Set<RoutineId>)

// Two uses, or two objects, are kept apart if their labels differ.
type Label = List<Text>

data Use { routine: RoutineId, label: Label }
data Instance { allocation: AllocationId, label: Label }
type Place = local(Use, VariableId) | field(Instance, FieldId) | global(GlobalId)

type Model {
  rule: Rule,
  uses: Set<Use> = Set(),
  held: Map<Place, Set<Instance>> = Map(),
  has_grown: Bool = true,
}

// The variables of one use of a routine, with each `new` whose objects they may hold.
pub type Holdings = Set<(VariableId, AllocationId)>

pub fn holdings_by_use(app: App, rule: Rule) -> List<Holdings> {
  var model = Model { rule }
  for routine in app.entry_points { model.uses.add(Use { routine, label: [] }) }
  while replace(edit model.has_grown, false) {
    for use in model.uses.keys() {
      for step in app.routines[use.routine].steps { model.step(app, use, step) }
    }

    for place in model.held.keys() {
      :local(use, variable) = place else continue
      for object in model.held[place].keys() {
        for access in app.variables[variable].accesses { model.access(app, use, object, access) }
      }
    }
  }

  var found = Map<Use, Holdings>()
  for place, objects in model.held {
    :local(use, variable) = place else continue
    for object in objects {
      found.get_or_insert(use, Set()).add((variable, object.allocation))
    }
  }

  found.values()
}

fn Model.callee_label(self, caller: Use, call: CallId, receiver: Instance?) -> Label {
  site: Label = ["call {Int(call)}"]
  if @rule is :owners(_) and receiver is some(object) {
    made_at: Label = ["new {Int(object.allocation)}"]

    // The padding keeps the call out of the first two places, which are an object's label.
    return made_at + object.label + ["", ""] + site
  }

  site + caller.label.first_items(2)
}

fn Model.object_label(self, maker: Use) -> Label {
  copy maker.label.first_items(if @rule is :owners(_) { 2 } else { 3 })
}

fn Model.step(edit self, app: App, use: Use, step: Step) {
  match step {
    :allocate(into, allocation) =>
      @add(:local(use, into), Instance { allocation, label: @object_label(use) })
    :assign(into, from) => @move(:local(use, from), :local(use, into))
    :read_global(into, global) => @move(:global(global), :local(use, into))
    :write_global(global, from) => @move(:local(use, from), :global(global))
    :call(call, routine) => @call(app, use, call, routine, none)
  }
}

fn Model.access(edit self, app: App, use: Use, object: Instance, access: Access) {
  match access {
    :load(into, field) => @move(:field(object, field), :local(use, into))
    :store(field, from) => @move(:local(use, from), :field(object, field))
    :invoke(call, method) => {
      class = app.classes[app.allocations[object.allocation].class]
      if class.methods.get(method) is some(routine) { @call(app, use, call, routine, object) }
    }
  }
}

fn Model.call(edit self, app: App, caller: Use, id: CallId, routine: RoutineId, this: Instance?) {
  is_forgotten = match @rule {
    :nearest_calls(forgotten) | :owners(forgotten) => forgotten.has(routine)
  }

  callee = Use { routine, label: if is_forgotten { [] } else { @callee_label(caller, id, this) } }
  if @uses.add(callee) { @has_grown = true }

  call = app.calls[id]
  target = app.routines[routine]
  if this is some(object) { @add(:local(callee, target.this), object) }
  for i, argument in call.arguments.first_items(target.parameters.size) {
    @move(:local(caller, argument), :local(callee, target.parameters[i]))
  }

  @move(:local(callee, target.returned), :local(caller, call.returned))
}

fn Model.move(edit self, from: Place, into: Place) {
  for object in (@held.get(from) else return).keys() { @add(into, object) }
}

fn Model.add(edit self, place: Place, object: Instance) {
  if @held.get_or_insert(place, Set()).add(object) { @has_grown = true }
}
