// Applies the rules until they give nothing new.
part solver_proof

import ./app { App }
import ./facts { Fact, Facts, Forgetful, Frame, Object, Slot }
import ./guarantees { has_receivers, is_closed_under_calls, runs_only_from_entry_points }
import ./recursion
import ./rulebook { follows, is_complete, is_initial, is_transfer }
import ./rules

// An app with no widely shared code takes two to four steps for each variable.
const steps_per_variable = 8

// Recursion can multiply trails until even a small app takes minutes. So when the analysis has
// taken more steps than the app's size explains, and each time that their number doubles after
// that, it looks for recursive routines. If it finds new ones, it makes them forgetful and starts
// again.
pub fn solve(app: App, spare_steps: Size = 100_000) -> Facts {
  // Nothing that the rules give is missed.
  claim is_complete(app, result)

  // Nothing else is added: every complete set of facts has all of these.
  claim every other: Facts {
    if identical(other.forgetful, result.forgetful) and is_complete(app, other) {
      other.has_all(result)
    }
  }

  // Dead code doesn't run, and a method isn't a target without a receiver.
  claim runs_only_from_entry_points(app, result)
  claim has_receivers(app, result)

  var known = Facts(Set()), pending = List<Fact>()
  var steps = 0, next_look = spare_steps + steps_per_variable * app.variables.size
  learn(edit known, edit pending, rules.initial_facts(app))
  proof start_is_justified(app, known)
  while not pending.is_empty() {
    invariant every fact in pending { known.has(fact) }
    invariant every fact: Fact {
      if is_initial(app, fact) { known.has(fact) }
    }

    invariant has_consequences(app, known, pending)
    invariant has_transfers(known, pending)
    invariant every other: Facts {
      if identical(other.forgetful, known.forgetful) and is_complete(app, other) {
        other.has_all(known)
      }
    }

    // These two give the last two claims.
    invariant is_grounded(app, known)
    invariant has_receivers(app, known)

    cause = pending.remove(pending.size - 1)
    spec before = known
    learn(edit known, edit pending, rules.transfers(known, cause))
    learn(edit known, edit pending, rules.consequences(app, known.forgetful, cause))
    proof step_keeps_receivers(app, before, known, cause)
    proof step_stays_grounded(app, before, known, cause)

    steps += 1
    if steps < next_look { continue }

    next_look *= 2
    recursive = recursion.find(app, known.edges)
    if not known.forgetful.has_all(recursive) {
      known = Facts(recursive.union(known.forgetful))
      pending.clear()
      learn(edit known, edit pending, rules.initial_facts(app))
      proof start_is_justified(app, known)
    }
  }

  proof grounded_frames_are_live(app, known)
  known
}

// Adds the facts, and queues those that are new.
fn learn(edit known: Facts, edit pending: List<Fact>, effects: [Fact]) {
  claim every fact: Fact {
    known.has(fact) == ((old known).has(fact) or effects.has(fact))
  }

  claim every fact: Fact {
    pending.has(fact)
      == ((old pending).has(fact) or (effects.has(fact) and not (old known).has(fact)))
  }

  for effect in effects {
    if known.add(effect) { pending.push(effect) }
  }
}
