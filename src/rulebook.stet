// The rules of the analysis, as the proofs state them. The code in rules.stet is proved to agree.
import ./app { Access, App, CallId, MethodId, RoutineId, Step }
import ./facts { Context, Edge, Fact, Facts, Forgetful, Frame, Object, Slot }
import ./names

// Whether these facts leave out nothing that the rules give.
pub spec fn is_complete(app: App, facts: Facts) -> Bool {
  (every fact: Fact {
    if is_initial(app, fact) { facts.has(fact) }
  })
    and (every cause: Fact {
      every effect: Fact {
        if facts.has(cause) and follows(app, facts.forgetful, cause, effect) { facts.has(effect) }
      }
    })
    and (every from: Slot {
      every into: Slot {
        every object: Object {
          if facts.has(:holds(from, object)) and facts.has(:flows(from, into)) {
            facts.has(:holds(into, object))
          }
        }
      }
    })
}

// Whether these facts have nothing that the rules don't give: every complete set has all of them.
pub spec fn is_justified(app: App, facts: Facts) -> Bool {
  every other: Facts {
    if identical(other.forgetful, facts.forgetful) and is_complete(app, other) {
      other.has_all(facts)
    }
  }
}

pub spec fn is_initial(app: App, fact: Fact) -> Bool {
  fact is :runs(frame)
    and frame == Frame { routine: frame.routine, context: :entry }
    and app.entry_points.has(frame.routine)
}

// Whether one fact and the app's code give another.
pub spec fn follows(app: App, forgetful: Forgetful, cause: Fact, effect: Fact) -> Bool {
  match cause {
    :runs(frame) => app.routines.get(Int(frame.routine)) is some(routine)
      and any step in routine.steps { step_gives(forgetful, frame, step, effect) }
    :holds(:local(frame, id), object) => app.variables.get(Int(id)) is some(variable)
      and any access in variable.accesses {
        access_gives(app, forgetful, frame, object, access, effect)
      }
    :calls(edge) => call_gives(app, edge, effect)
    :holds(_, _) | :flows(_, _) => false
  }
}

pub spec fn step_gives(forgetful: Forgetful, frame: Frame, step: Step, effect: Fact) -> Bool {
  match step {
    :allocate(into, allocation) => effect == :holds(:local(frame, into), Object {
      allocation,
      owner: frame.owner(),
      trail: frame.trail,
    })
    :assign(into, from) => effect == :flows(:local(frame, from), :local(frame, into))
    :read_global(into, global) => effect == :flows(:global(global), :local(frame, into))
    :write_global(global, from) => effect == :flows(:local(frame, from), :global(global))
    :call(call, routine) => effect is :calls(edge)
      and edge.caller == frame
      and edge.call == call
      and edge.receiver is none
      and edge.callee == frame.callee(
        call,
        routine,
        if forgetful.blurred.has(routine) {
          :blurred(none)
        } else {
          :function(call, frame.owner())
        },
        forgetful,
      )
  }
}

pub spec fn access_gives(
  app: App,
  forgetful: Forgetful,
  frame: Frame,
  object: Object,
  access: Access,
  effect: Fact,
) -> Bool {
  match access {
    :load(into, field) => effect == :flows(:field(object, field), :local(frame, into))
    :store(field, from) => effect == :flows(:local(frame, from), :field(object, field))
    :invoke(call, method) => invoke_gives(app, forgetful, frame, object, call, method, effect)
  }
}

// The object's method is a target. If it's blurred, it's given the object at once.
pub spec fn invoke_gives(
  app: App,
  forgetful: Forgetful,
  frame: Frame,
  object: Object,
  call: CallId,
  method: MethodId,
  effect: Fact,
) -> Bool {
  routine = method_of(app, object, method) else return false
  callee = method_frame(app, forgetful, frame, object, call, method, routine)
  effect == :calls(Edge { caller: frame, call, callee, receiver: object.allocation })
    or (forgetful.blurred.has(routine)
      and app.routines.get(Int(routine)) is some(target)
      and effect == :holds(:local(callee, target.this), object))
}

pub spec fn method_frame(
  app: App,
  forgetful: Forgetful,
  caller: Frame,
  object: Object,
  call: CallId,
  method: MethodId,
  routine: RoutineId,
) -> Frame {
  is_callback = app.calls.get(Int(call)) is some(found) and found.kind is :callback
  is_constructor = app.method_names.get(Int(method)) is some(name) and name == names.constructor
  context: Context = if forgetful.blurred.has(routine) {
    :blurred(if is_callback or is_constructor { some(object) } else { none })
  } else {
    :method(call, object)
  }

  caller.callee(call, routine, context, forgetful)
}

pub spec fn method_of(app: App, object: Object, method: MethodId) -> RoutineId? {
  allocation = try app.allocations.get(Int(object.allocation))
  class = try app.classes.get(Int(allocation.class))
  class.methods.get(method)
}

// A target runs. It's given the receiver and the arguments, and its result goes back to the caller.
pub spec fn call_gives(app: App, edge: Edge, effect: Fact) -> Bool {
  call = app.calls.get(Int(edge.call)) else return false
  target = app.routines.get(Int(edge.callee.routine)) else return false
  effect == :runs(edge.callee)
    or effect == :flows(:local(edge.callee, target.returned), :local(edge.caller, call.returned))
    or (edge.callee.context is :method(_, receiver)
      and effect == :holds(:local(edge.callee, target.this), receiver))
    or any i in 0..min(call.arguments.size, target.parameters.size) {
      effect
        == :flows(:local(edge.caller, call.arguments[i]), :local(edge.callee, target.parameters[i]))
    }
}
