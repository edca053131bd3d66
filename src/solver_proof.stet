// The invariants of the solver's loop, and why each pass keeps them.
part of solver

spec fn Solver.is_unsent(self, fact: Fact) -> Bool {
  fact is :holds(slot, _)
    and @known.slots.position(slot) is some(source)
    and @unsent.get(source) is some(ids)
    and @known.is_among(fact, source, ids)
}

// Whether all that's queued is known.
spec fn Solver.is_consistent(self) -> Bool {
  (every fact: Fact {
    if @pending.has(fact) { @known.has(fact) }
  })
    and every source, ids in @unsent {
      source < @known.slots.size and every id: Size {
        if ids.has(id) { @known.has_held(source, id) }
      }
    }
}

// Whether something follows from a known fact, and nothing that's queued would find it.
spec fn Solver.misses_effect(self, app: App, cause: Fact, effect: Fact) -> Bool {
  @known.has(cause)
    and follows(app, @known.forgetful, cause, effect)
    and not (@known.has(effect) or @pending.has(cause) or @is_unsent(cause))
}

// Whether an object should move along a flow, and nothing that's queued would move it.
spec fn Solver.misses_move(self, from: Slot, into: Slot, object: Object) -> Bool {
  @known.has(:holds(from, object))
    and @known.has(:flows(from, into))
    and not (@known.has(:holds(into, object))
      or @pending.has(:flows(from, into))
      or @is_unsent(:holds(from, object)))
}

spec fn Solver.misses_nothing(self, app: App) -> Bool {
  (every cause: Fact {
    every effect: Fact { not @misses_effect(app, cause, effect) }
  })
    and every from: Slot {
      every into: Slot {
        every object: Object { not @misses_move(from, into, object) }
      }
    }
}

// Whether this misses only what an earlier state did.
spec fn Solver.keeps_up_with(self, app: App, earlier: Solver) -> Bool {
  identical(@known.forgetful, earlier.known.forgetful)
    and (every cause: Fact {
      every effect: Fact {
        if @misses_effect(app, cause, effect) { earlier.misses_effect(app, cause, effect) }
      }
    })
    and every from: Slot {
      every into: Slot {
        every object: Object {
          if @misses_move(from, into, object) { earlier.misses_move(from, into, object) }
        }
      }
    }
}

// Whether a fact is only about code in these frames.
spec fn is_within(live: Set<Frame>, fact: Fact) -> Bool {
  match fact {
    :runs(frame) | :holds(:local(frame, _), _) | :flows(_, :local(frame, _)) => live.has(frame)
    :calls(edge) => live.has(edge.caller)
    :holds(_, _) | :flows(_, _) => true
  }
}

// Whether every fact is about code that an entry point leads to.
spec fn is_grounded(app: App, known: Facts) -> Bool {
  every live: Set<Frame> {
    if is_closed_under_calls(app, known, live) {
      every fact: Fact {
        if known.has(fact) { is_within(live, fact) }
      }
    }
  }
}

// Whether `after` is `before` with some facts that the rules give from it.
spec fn is_step(app: App, before: Facts, after: Facts) -> Bool {
  identical(after.forgetful, before.forgetful) and after.has_all(before) and every fact: Fact {
    if after.has(fact) {
      before.has(fact) or is_effect(app, before, after, fact) or is_move(before, fact)
    }
  }
}

spec fn is_effect(app: App, before: Facts, after: Facts, effect: Fact) -> Bool {
  any cause: Fact {
    before.has(cause)
      and follows(app, before.forgetful, cause, effect)
      and has_effects(app, before, after, cause)
  }
}

// A cause's effects are all drawn at once, so a blurred method gets no receiver without its edge.
spec fn has_effects(app: App, before: Facts, after: Facts, cause: Fact) -> Bool {
  every effect: Fact {
    if follows(app, before.forgetful, cause, effect) { after.has(effect) }
  }
}

spec fn is_move(known: Facts, effect: Fact) -> Bool {
  effect is :holds(into, object) and any from: Slot {
    known.has(:holds(from, object)) and known.has(:flows(from, into))
  }
}

proof fn start_is_justified(app: App, known: Facts) {
  require every fact: Fact { known.has(fact) == is_initial(app, fact) }
  claim known.edges.is_empty() and has_receivers(app, known) and has_trails(known) by {
    prove every edge in known.edges { false } by { prove known.has(:calls(edge)) }
  }

  claim is_grounded(app, known)
}

proof fn restart_forgets_only_recursion(app: App, known: Facts, forgetful: Forgetful) {
  require is_justified(app, known), forgets_only_recursion(app, known.forgetful)
  require every routine in known.forgetful.costly { forgetful.costly.has(routine) }
  require every routine in forgetful.costly {
    known.forgetful.costly.has(routine) or recursion.is_recursive(known.edges, routine)
  }

  claim forgets_only_recursion(app, forgetful)
}

proof fn restart_blurs_only_after_recursion(app: App, known: Facts, forgetful: Forgetful) {
  require is_justified(app, known), blurs_only_after_recursion(app, known.forgetful)
  require every routine in known.forgetful.costly { forgetful.costly.has(routine) }
  require every routine in forgetful.blurred {
    known.forgetful.blurred.has(routine)
      or any costly in forgetful.costly { recursion.leads_to(known.edges, costly, routine) }
  }

  claim blurs_only_after_recursion(app, forgetful)
}

proof fn step_keeps_receivers(app: App, before: Facts, after: Facts) {
  require is_step(app, before, after), has_receivers(app, before)
  claim has_receivers(app, after)

  prove every edge in after.edges { guarantees.has_receiver(app, after, edge) } by {
    prove after.has(:calls(edge))
  }
}

proof fn step_keeps_trails(app: App, before: Facts, after: Facts) {
  require is_step(app, before, after), has_trails(before), has_owners(before)
  claim has_trails(after) and has_owners(after)

  prove every edge in after.edges { after.has(:calls(edge)) }
}

proof fn step_stays_grounded(app: App, before: Facts, after: Facts) {
  require is_step(app, before, after), is_grounded(app, before)
  claim is_grounded(app, after)

  prove every live: Set<Frame> {
    if is_closed_under_calls(app, after, live) {
      every fact: Fact {
        if after.has(fact) { is_within(live, fact) }
      }
    }
  } by {
    prove every edge in before.edges { after.edges.has(edge) } by { prove after.has(:calls(edge)) }
    prove every cause: Fact {
      every effect: Fact {
        if before.has(cause)
            and has_effects(app, before, after, cause)
            and follows(app, before.forgetful, cause, effect) {
          is_within(live, effect)
        }
      }
    } by {
      effect_is_within(app, before, after, live, cause, effect)
    }
  }
}

proof fn effect_is_within(
  app: App,
  before: Facts,
  after: Facts,
  live: Set<Frame>,
  cause: Fact,
  effect: Fact,
) {
  require is_closed_under_calls(app, after, live), is_within(live, cause), after.has(cause)
  require has_effects(app, before, after, cause), follows(app, before.forgetful, cause, effect)
  claim is_within(live, effect)

  if cause is :holds(:local(frame, _), object) and effect is :holds(:local(callee, _), _) {
    prove every call: CallId {
      every method: MethodId {
        if rulebook.invoke_gives(app, before.forgetful, frame, object, call, method, effect) {
          rulebook.invoke_gives(app, before.forgetful, frame, object, call, method, :calls(Edge {
            caller: frame,
            call,
            callee,
            receiver: object.allocation,
          }))
        }
      }
    }
  }
}

proof fn grounded_frames_are_live(app: App, known: Facts) {
  require is_grounded(app, known)
  claim runs_only_from_entry_points(app, known)

  prove every frame in known.frames { known.has(:runs(frame)) }
}
