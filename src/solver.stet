// Applies the rules until they give nothing new.
import ./app { App }
import ./facts { Fact, Facts, Object, Slot }
import ./rulebook { follows, is_complete, is_initial }
import ./rules

pub fn solve(app: App) -> Facts {
  // Nothing that the rules give is missed.
  claim is_complete(app, result)

  // Nothing else is added: every complete set of facts has all of these.
  claim every other: Facts {
    if is_complete(app, other) { other.has_all(result) }
  }

  var known = Facts(), pending = List<Fact>()
  learn(edit known, edit pending, rules.initial_facts(app))
  while not pending.is_empty() {
    invariant every fact in pending { known.has(fact) }
    invariant every fact: Fact {
      if is_initial(app, fact) { known.has(fact) }
    }

    invariant has_consequences(app, known, pending)
    invariant has_transfers(known, pending)
    invariant every other: Facts {
      if is_complete(app, other) { other.has_all(known) }
    }

    cause = pending.remove(pending.size - 1)
    learn(edit known, edit pending, rules.consequences(app, cause))
    learn(edit known, edit pending, rules.transfers(known, cause))
  }

  known
}

// Adds the facts, and queues those that are new.
fn learn(edit known: Facts, edit pending: List<Fact>, effects: [Fact]) {
  claim every fact: Fact {
    known.has(fact) == ((old known).has(fact) or effects.has(fact))
  }

  claim every fact: Fact {
    pending.has(fact)
      == ((old pending).has(fact) or (effects.has(fact) and not (old known).has(fact)))
  }

  for at, effect in effects {
    invariant every fact: Fact {
      known.has(fact) == ((old known).has(fact) or effects[..at].has(fact))
    }

    invariant every fact: Fact {
      pending.has(fact)
        == ((old pending).has(fact) or (effects[..at].has(fact) and not (old known).has(fact)))
    }

    if known.add(effect) { pending.push(effect) }
  }
}

// What follows from a known fact is known too, unless that fact is still pending.
spec fn has_consequences(app: App, known: Facts, pending: [Fact]) -> Bool {
  every cause: Fact {
    every effect: Fact {
      if known.has(cause) and follows(app, cause, effect) {
        pending.has(cause) or known.has(effect)
      }
    }
  }
}

// Each object has moved along each flow from its slot, unless one of the two is still pending.
spec fn has_transfers(known: Facts, pending: [Fact]) -> Bool {
  every from: Slot {
    every into: Slot {
      every object: Object {
        if known.has(:holds(from, object)) and known.has(:flows(from, into)) {
          pending.has(:holds(from, object))
            or pending.has(:flows(from, into))
            or known.has(:holds(into, object))
        }
      }
    }
  }
}
