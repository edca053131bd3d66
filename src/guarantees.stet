// What a reviewer relies on, stated without the rules' own words. If a rule were wrong in both
// rulebook.stet and rules.stet, these are what would catch it.
import ./app { Access, AllocationId, App, CallId, FieldId, MethodId, RoutineId, VariableId }
import ./facts { Edge, Facts, Forgetful, Frame, Object, Trail }
import ./recursion { is_recursive, leads_to }
import ./rulebook { is_complete, is_justified, method_of }

// Whether entry points lead to every frame that runs: any set that has them, and all that its
// frames call, has every one.
pub spec fn runs_only_from_entry_points(app: App, facts: Facts) -> Bool {
  every live: Set<Frame> {
    if is_closed_under_calls(app, facts, live) {
      every frame in facts.frames { live.has(frame) }
    }
  }
}

pub spec fn is_closed_under_calls(app: App, facts: Facts, live: Set<Frame>) -> Bool {
  (every routine in app.entry_points { live.has(Frame { routine, context: :entry }) })
    and every edge in facts.edges {
      if live.has(edge.caller) { live.has(edge.callee) }
    }
}

// Whether each method that's a target has a receiver in the variable that the call is made on.
pub spec fn has_receivers(app: App, facts: Facts) -> Bool {
  every edge in facts.edges { has_receiver(app, facts, edge) }
}

// Only a call of a function has none.
pub spec fn has_receiver(app: App, facts: Facts, edge: Edge) -> Bool {
  allocation = edge.receiver else return calls_function(app, edge)
  any variable: VariableId {
    any receiver: Object {
      receiver.allocation == allocation
        and (if edge.callee.context is :method(_, own) { own == receiver })
        and facts.has(:holds(:local(edge.caller, variable), receiver))
        and dispatches(app, variable, edge.call, receiver, edge.callee.routine)
    }
  }
}

spec fn calls_function(app: App, edge: Edge) -> Bool {
  edge.callee.context is not :method(_, _)
    and app.routines.get(Int(edge.caller.routine)) is some(caller)
    and caller.steps.has(:call(edge.call, edge.callee.routine))
}

// Whether this call is made on this variable, and names this method of the receiver's class.
pub spec fn dispatches(
  app: App,
  variable: VariableId,
  call: CallId,
  receiver: Object,
  target: RoutineId,
) -> Bool {
  app.variables.get(Int(variable)) is some(found) and any access in found.accesses {
    access is :invoke(invoked, method)
      and invoked == call
      and method_of(app, receiver, method) == target
  }
}

// Whether each call adds itself to its caller's trail, unless its target is costly.
pub spec fn has_trails(facts: Facts) -> Bool {
  every edge in facts.edges {
    facts.forgetful.costly.has(edge.callee.routine)
      or edge.callee.trail == Trail {
        nearest: edge.call,
        second: edge.caller.trail.nearest,
        third: edge.caller.trail.second,
      }
  }
}

// Whether each costly routine was found to be recursive, by calls that the rules give, in a
// start of the analysis that didn't yet forget it or anything but these routines.
pub spec fn forgets_only_recursion(app: App, forgetful: Forgetful) -> Bool {
  every routine in forgetful.costly {
    any earlier: Facts {
      is_justified(app, earlier)
        and is_recursive(earlier.edges, routine)
        and not earlier.forgetful.costly.has(routine)
        and every other in earlier.forgetful.costly { forgetful.costly.has(other) }
    }
  }
}

// Whether each target that isn't blurred has its call, and its receiver or its caller's owner.
pub spec fn has_owners(facts: Facts) -> Bool {
  every edge in facts.edges {
    facts.forgetful.blurred.has(edge.callee.routine)
      or edge.callee.context == :function(edge.call, edge.caller.owner())
      or (edge.callee.context is :method(call, _) and call == edge.call)
  }
}

// Whether a costly routine was found to lead to each blurred one, by calls that the rules give,
// in a start of the analysis that didn't yet blur it.
pub spec fn blurs_only_after_recursion(app: App, forgetful: Forgetful) -> Bool {
  every routine in forgetful.blurred {
    any earlier: Facts {
      is_justified(app, earlier)
        and not earlier.forgetful.blurred.has(routine)
        and any costly in forgetful.costly { leads_to(earlier.edges, costly, routine) }
    }
  }
}

// A variable in one frame.
pub data Local { frame: Frame, variable: VariableId }

spec fn holds(facts: Facts, local: Local, object: Object) -> Bool {
  facts.has(:holds(:local(local.frame, local.variable), object))
}

spec fn does(app: App, local: Local, access: Access) -> Bool {
  app.variables.get(Int(local.variable)) is some(variable) and variable.accesses.has(access)
}

// After `writer.field = value`, any `loaded = reader.field` on the same object sees the callback.
pub proof fn a_field_hides_nothing(
  app: App,
  facts: Facts,
  callback: Object,
  box: Object,
  field: FieldId,
  writer: Local,
  value: VariableId,
  reader: Local,
  loaded: VariableId,
) {
  require is_complete(app, facts)
  require holds(facts, writer, box), does(app, writer, :store(field, value))
  require holds(facts, Local { ..writer, variable: value }, callback)
  require holds(facts, reader, box), does(app, reader, :load(loaded, field))
  claim holds(facts, Local { ..reader, variable: loaded }, callback)

  prove facts.has(:holds(:field(box, field), callback))
}

// A helper receives the callback that it's passed, and its caller receives one that it returns.
pub proof fn a_helper_hides_nothing(app: App, facts: Facts, callback: Object, edge: Edge) {
  require is_complete(app, facts), facts.edges.has(edge)
  require Int(edge.call) < app.calls.size, Int(edge.callee.routine) < app.routines.size

  spec call = app.calls[edge.call]
  spec helper = app.routines[edge.callee.routine]
  claim every i in 0..min(call.arguments.size, helper.parameters.size) {
    if holds(facts, Local { frame: edge.caller, variable: call.arguments[i] }, callback) {
      holds(facts, Local { frame: edge.callee, variable: helper.parameters[i] }, callback)
    }
  } by {
    prove rulebook.follows(
      app,
      facts.forgetful,
      :calls(edge),
      :flows(:local(edge.caller, call.arguments[i]), :local(edge.callee, helper.parameters[i])),
    )
  }

  claim if holds(facts, Local { frame: edge.callee, variable: helper.returned }, callback) {
    holds(facts, Local { frame: edge.caller, variable: call.returned }, callback)
  }
}

// Wherever a callback arrives, calling or registering it runs its method.
pub proof fn a_callback_that_arrives_is_run(
  app: App,
  facts: Facts,
  callback: Object,
  local: Local,
  call: CallId,
  method: MethodId,
  routine: RoutineId,
) {
  require is_complete(app, facts), holds(facts, local, callback)
  require does(app, local, :invoke(call, method)), method_of(app, callback, method) == routine
  require Int(call) < app.calls.size, Int(routine) < app.routines.size

  spec callee =
    rulebook.method_frame(app, facts.forgetful, local.frame, callback, call, method, routine)
  claim facts.frames.has(callee) and callee.routine == routine
  claim holds(facts, Local { frame: callee, variable: app.routines[routine].this }, callback)

  spec edge = Edge { caller: local.frame, call, callee, receiver: callback.allocation }
  prove rulebook.follows(app, facts.forgetful, :calls(edge), :runs(edge.callee))
}

// Whether these calls were found, each is made by the target of the one before, and no target is
// costly.
spec fn is_chain(facts: Facts, chain: [Edge]) -> Bool {
  every i, edge in chain {
    facts.edges.has(edge)
      and not facts.forgetful.costly.has(edge.callee.routine)
      and (i == 0 or edge.caller == chain[i - 1].callee)
  }
}

// Two invocations that differ in any of their three nearest calls share no variable, and no object
// that one of them makes is taken for an object that the other makes.
pub proof fn three_calls_keep_uses_apart(
  facts: Facts,
  one: [Edge],
  other: [Edge],
  into: VariableId,
  allocation: AllocationId,
) {
  require has_trails(facts), is_chain(facts, one), is_chain(facts, other)
  require 1 <= one.size <= 3, other.size == one.size
  require any i in 0..one.size { one[i].call != other[i].call }

  spec ours = one[one.size - 1].callee
  spec theirs = other[other.size - 1].callee
  claim ours != theirs
  claim every object: Object {
    not (makes(facts, ours, into, allocation, object)
      and makes(facts, theirs, into, allocation, object))
  }
}

spec fn makes(
  facts: Facts,
  frame: Frame,
  into: VariableId,
  allocation: AllocationId,
  object: Object,
) -> Bool {
  rulebook.step_gives(
    facts.forgetful,
    frame,
    :allocate(into, allocation),
    :holds(:local(frame, into), object),
  )
}
