// The rules of the analysis: which facts follow from which.
import ./app { Access, App, CallId, MethodId, Step }
import ./facts { Context, Edge, Fact, Forgetful, Frame, Object, Slot }
import ./names
import ./rulebook

// The facts that need no reason: each entry point runs.
pub fn initial_facts(app: App) -> List<Fact> {
  claim every fact: Fact { result.has(fact) == rulebook.is_initial(app, fact) }

  app.entry_points.map(routine => :runs(Frame { routine, context: :entry }))
}

// What follows from one fact and the app's code.
pub fn consequences(app: App, forgetful: Forgetful, cause: Fact) -> List<Fact> {
  claim every effect: Fact {
    result.has(effect) == rulebook.follows(app, forgetful, cause, effect)
  }

  match cause {
    :runs(frame) =>
      app.routines[frame.routine].steps.map(step => step_effect(forgetful, frame, step))
    :calls(edge) => call_effects(app, edge)
    :holds(:local(frame, variable), object) => app.variables[variable].accesses.flat_map(
      access => access_effects(app, forgetful, frame, object, access)
    )
    :holds(_, _) | :flows(_, _) => []
  }
}

fn step_effect(forgetful: Forgetful, frame: Frame, step: Step) -> Fact {
  claim every effect: Fact {
    (result == effect) == rulebook.step_gives(forgetful, frame, step, effect)
  }

  match step {
    :allocate(into, allocation) =>
      :holds(:local(frame, into), Object { allocation, owner: frame.owner(), trail: frame.trail })
    :assign(into, from) => :flows(:local(frame, from), :local(frame, into))
    :read_global(into, global) => :flows(:global(global), :local(frame, into))
    :write_global(global, from) => :flows(:local(frame, from), :global(global))
    :call(call, routine) => {
      context: Context = if forgetful.blurred.has(routine) {
        :blurred(none)
      } else {
        :function(call, frame.owner())
      }

      callee = frame.callee(call, routine, context, forgetful)
      :calls(Edge { caller: frame, call, callee })
    }
  }
}

fn access_effects(
  app: App,
  forgetful: Forgetful,
  frame: Frame,
  object: Object,
  access: Access,
) -> List<Fact> {
  claim every effect: Fact {
    result.has(effect) == rulebook.access_gives(app, forgetful, frame, object, access, effect)
  }

  match access {
    :load(into, field) => [:flows(:field(object, field), :local(frame, into))]
    :store(field, from) => [:flows(:local(frame, from), :field(object, field))]
    :invoke(call, method) => invoke_effects(app, forgetful, frame, object, call, method)
  }
}

// A call does nothing to an object whose class lacks the method.
fn invoke_effects(
  app: App,
  forgetful: Forgetful,
  frame: Frame,
  object: Object,
  call: CallId,
  method: MethodId,
) -> List<Fact> {
  claim every effect: Fact {
    result.has(effect) == rulebook.invoke_gives(app, forgetful, frame, object, call, method, effect)
  }

  class = app.allocations[object.allocation].class
  routine = app.classes[class].methods.get(method) else return []
  context: Context = if not forgetful.blurred.has(routine) {
    :method(call, object)
  } else if app.calls[call].kind is :callback or app.method_names[method] == names.constructor {
    :blurred(object)
  } else {
    :blurred(none)
  }

  callee = frame.callee(call, routine, context, forgetful)
  called: Fact = :calls(Edge { caller: frame, call, callee, receiver: object.allocation })
  if context is :method(_, _) { return [called] }

  // One edge stands for all the receivers from a `new`, so it can't hand them over itself.
  [called, :holds(:local(callee, app.routines[routine].this), object)]
}

fn call_effects(app: App, edge: Edge) -> List<Fact> {
  claim every effect: Fact { result.has(effect) == rulebook.call_gives(app, edge, effect) }

  call = app.calls[edge.call]
  routine = app.routines[edge.callee.routine]
  var effects: List<Fact> = [
    :runs(edge.callee),
    :flows(:local(edge.callee, routine.returned), :local(edge.caller, call.returned)),
  ]

  if edge.callee.context is :method(_, receiver) {
    effects.push(:holds(:local(edge.callee, routine.this), receiver))
  }

  // A method is found by its name alone. It ignores extra arguments, and missing ones are null.
  for i in 0..min(call.arguments.size, routine.parameters.size) {
    effects.push(
      :flows(:local(edge.caller, call.arguments[i]), :local(edge.callee, routine.parameters[i]))
    )
  }

  effects
}

// Whether anything is done to the objects in a slot. If not, holding one has no consequences.
pub fn is_accessed(app: App, slot: Slot) -> Bool {
  claim result or every forgetful: Forgetful {
    every object: Object {
      every effect: Fact {
        not rulebook.follows(app, forgetful, :holds(slot, object), effect)
      }
    }
  }

  slot is :local(_, variable) and not app.variables[variable].accesses.is_empty()
}
