// The invariants of the solver's loop, and why each pass keeps them.
part of solver

// What follows from a known fact is known too, unless that fact is still pending.
spec fn has_consequences(app: App, known: Facts, pending: [Fact]) -> Bool {
  every cause: Fact {
    every effect: Fact {
      if known.has(cause) and follows(app, known.forgetful, cause, effect) {
        pending.has(cause) or known.has(effect)
      }
    }
  }
}

// Each object has moved along each flow from its slot, unless one of the two is still pending.
spec fn has_transfers(known: Facts, pending: [Fact]) -> Bool {
  every from: Slot {
    every into: Slot {
      every object: Object {
        if known.has(:holds(from, object)) and known.has(:flows(from, into)) {
          pending.has(:holds(from, object))
            or pending.has(:flows(from, into))
            or known.has(:holds(into, object))
        }
      }
    }
  }
}

// Whether a fact is only about code in these frames.
spec fn is_within(live: Set<Frame>, fact: Fact) -> Bool {
  match fact {
    :runs(frame) | :holds(:local(frame, _), _) | :flows(_, :local(frame, _)) => live.has(frame)
    :calls(edge) => live.has(edge.caller)
    :holds(_, _) | :flows(_, _) => true
  }
}

// Whether every fact is about code that an entry point leads to.
spec fn is_grounded(app: App, known: Facts) -> Bool {
  every live: Set<Frame> {
    if is_closed_under_calls(app, known, live) {
      every fact: Fact {
        if known.has(fact) { is_within(live, fact) }
      }
    }
  }
}

// Whether `after` is `before` with all that follows from one of its facts.
spec fn is_step(app: App, before: Facts, after: Facts, cause: Fact) -> Bool {
  before.has(cause) and every fact: Fact {
    after.has(fact)
      == (before.has(fact)
        or follows(app, before.forgetful, cause, fact)
        or is_transfer(before, cause, fact))
  }
}

proof fn start_is_justified(app: App, known: Facts) {
  require every fact: Fact { known.has(fact) == is_initial(app, fact) }
  claim has_receivers(app, known) by {
    prove every edge in known.edges { false } by { prove known.has(:calls(edge)) }
  }

  claim is_grounded(app, known)
}

proof fn step_keeps_receivers(app: App, before: Facts, after: Facts, cause: Fact) {
  require is_step(app, before, after, cause), has_receivers(app, before)
  claim has_receivers(app, after)

  prove every edge in after.edges { guarantees.has_receiver(app, after, edge) } by {
    prove after.has(:calls(edge))
  }
}

proof fn step_stays_grounded(app: App, before: Facts, after: Facts, cause: Fact) {
  require is_step(app, before, after, cause), is_grounded(app, before)
  claim is_grounded(app, after)

  prove every live: Set<Frame> {
    if is_closed_under_calls(app, after, live) {
      every fact: Fact {
        if after.has(fact) { is_within(live, fact) }
      }
    }
  } by {
    prove every edge in before.edges { after.edges.has(edge) } by { prove after.has(:calls(edge)) }
  }
}

proof fn grounded_frames_are_live(app: App, known: Facts) {
  require is_grounded(app, known)
  claim runs_only_from_entry_points(app, known)

  prove every frame in known.frames { known.has(:runs(frame)) }
}
