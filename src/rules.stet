// The rules of the analysis: which facts follow from which.
import ./app { Access, App, Step }
import ./facts { Context, Edge, Fact, Forgetful, Frame, Object, Slot }
import ./rulebook

// The facts that need no reason: each entry point runs.
pub fn initial_facts(app: App) -> List<Fact> {
  claim every fact: Fact { result.has(fact) == rulebook.is_initial(app, fact) }

  app.entry_points.map(routine => :runs(Frame { routine, context: :entry }))
}

// What follows from one fact and the app's code.
pub fn consequences(app: App, forgetful: Forgetful, cause: Fact) -> List<Fact> {
  claim every effect: Fact {
    result.has(effect) == rulebook.follows(app, forgetful, cause, effect)
  }

  match cause {
    :runs(frame) =>
      app.routines[frame.routine].steps.map(step => step_effect(forgetful, frame, step))
    :calls(edge) => call_effects(app, edge)
    :holds(:local(frame, variable), object) => app.variables[variable].accesses.filter_map(
      access => access_effect(app, forgetful, frame, object, access)
    )
    :holds(_, _) | :flows(_, _) => []
  }
}

fn step_effect(forgetful: Forgetful, frame: Frame, step: Step) -> Fact {
  claim every effect: Fact {
    (result == effect) == rulebook.step_gives(forgetful, frame, step, effect)
  }

  match step {
    :allocate(into, allocation) =>
      :holds(:local(frame, into), Object { allocation, owner: frame.owner(), trail: frame.trail })
    :assign(into, from) => :flows(:local(frame, from), :local(frame, into))
    :read_global(into, global) => :flows(:global(global), :local(frame, into))
    :write_global(global, from) => :flows(:local(frame, from), :global(global))
    :call(call, routine) => {
      context: Context = :function(forgetful.site(call, routine), frame.owner())
      callee = frame.callee(call, routine, context, forgetful)
      :calls(Edge { caller: frame, call, callee })
    }
  }
}

// A call does nothing to an object whose class lacks the method.
fn access_effect(
  app: App,
  forgetful: Forgetful,
  frame: Frame,
  object: Object,
  access: Access,
) -> Fact? {
  claim every effect: Fact {
    (result == effect) == rulebook.access_gives(app, forgetful, frame, object, access, effect)
  }

  match access {
    :load(into, field) => :flows(:field(object, field), :local(frame, into))
    :store(field, from) => :flows(:local(frame, from), :field(object, field))
    :invoke(call, method) => {
      class = app.allocations[object.allocation].class
      routine = try app.classes[class].methods.get(method)
      callee = frame.callee(call, routine, :method(call, object), forgetful)
      :calls(Edge { caller: frame, call, callee, receiver: object.allocation })
    }
  }
}

fn call_effects(app: App, edge: Edge) -> List<Fact> {
  claim every effect: Fact { result.has(effect) == rulebook.call_gives(app, edge, effect) }

  call = app.calls[edge.call]
  routine = app.routines[edge.callee.routine]
  var effects: List<Fact> = [
    :runs(edge.callee),
    :flows(:local(edge.callee, routine.returned), :local(edge.caller, call.returned)),
  ]

  if edge.callee.context is :method(_, receiver) {
    effects.push(:holds(:local(edge.callee, routine.this), receiver))
  }

  // A method is found by its name alone. It ignores extra arguments, and missing ones are null.
  for i in 0..min(call.arguments.size, routine.parameters.size) {
    effects.push(
      :flows(:local(edge.caller, call.arguments[i]), :local(edge.callee, routine.parameters[i]))
    )
  }

  effects
}

// Whether anything is done to the objects in a slot. If not, holding one has no consequences.
pub fn is_accessed(app: App, slot: Slot) -> Bool {
  claim result or every forgetful: Forgetful {
    every object: Object {
      every effect: Fact {
        not rulebook.follows(app, forgetful, :holds(slot, object), effect)
      }
    }
  }

  slot is :local(_, variable) and not app.variables[variable].accesses.is_empty()
}
