// Applies the rules until they give nothing new.
part solver_proof

import ./agenda { Agenda }
import ./app { App, CallId, MethodId }
import ./facts { Edge, Fact, Facts, Forgetful, Frame, Object, Slot }
import ./forgetting { Patience }
import ./guarantees {
  blurs_only_after_recursion, forgets_only_recursion, has_owners, has_receivers, has_trails,
  is_closed_under_calls, runs_only_from_entry_points,
}
import ./id_set { IdSet }
import ./recursion
import ./rulebook { follows, is_complete, is_initial, is_justified }
import ./rules

// Costly recursion, and the code that it leads to, can have so many frames and objects that even a
// small app takes minutes. So the solver looks for such code each time that the number of steps
// doubles, and starts again if it finds more. It always looks when it's done, so that what it
// forgets doesn't depend on how many steps it took, or on what it happened to find first.
pub fn solve(app: App, patience: Patience = Patience {}) -> Facts {
  // Nothing that the rules give is missed.
  claim is_complete(app, result)

  // Nothing else is added.
  claim is_justified(app, result)

  // Dead code doesn't run, and a method isn't a target without a receiver.
  claim runs_only_from_entry_points(app, result)
  claim has_receivers(app, result)

  // Invocations are kept apart by their three nearest calls, except in costly recursion.
  claim has_trails(result)
  claim forgets_only_recursion(app, result.forgetful)

  // They're kept apart by their receivers and owners too, unless costly recursion leads to them.
  claim has_owners(result)
  claim blurs_only_after_recursion(app, result.forgetful)

  // However little work it takes, no recursion escapes the rule for forgetting.
  claim result.edges.is_empty()
    or result.forgetful.has_all(forgetting.choose(app, result.edges, patience))

  var solver = Solver(app, Forgetful {})
  var steps = 0, next_look: Int = patience.first_look
  proof start_is_justified(app, solver.known)
  while not solver.is_done() {
    invariant solver.is_consistent() and solver.misses_nothing(app)
    invariant every fact: Fact {
      if is_initial(app, fact) { solver.known.has(fact) }
    }

    invariant is_justified(app, solver.known)

    // These give the other claims.
    invariant is_grounded(app, solver.known)
    invariant has_receivers(app, solver.known)
    invariant has_trails(solver.known) and has_owners(solver.known)
    invariant blurs_only_after_recursion(app, solver.known.forgetful)
    invariant forgets_only_recursion(app, solver.known.forgetful)
    invariant solver.known.edges.is_empty()
      or not solver.is_done()
      or solver.known.forgetful.has_all(forgetting.choose(app, solver.known.edges, patience))

    spec before = solver.known
    steps += solver.advance(app)
    proof step_keeps_receivers(app, before, solver.known)
    proof step_stays_grounded(app, before, solver.known)
    proof step_keeps_trails(app, before, solver.known)

    if steps < next_look and not solver.is_done() { continue }

    next_look = 2 * steps
    chosen = forgetting.choose(app, solver.known.edges, patience)
    if not solver.known.forgetful.has_all(chosen) {
      forgetful = chosen.union(solver.known.forgetful)
      proof restart_forgets_only_recursion(app, solver.known, forgetful)
      proof restart_blurs_only_after_recursion(app, solver.known, forgetful)
      solver = Solver(app, forgetful)
      proof start_is_justified(app, solver.known)
    }
  }

  proof grounded_frames_are_live(app, solver.known)
  take solver.known
}

// Objects move along flows in sets. One at a time would be too slow, since each call that adds to a
// list makes a node of its own, and sees the nodes of all the others.
type Solver {
  known: Facts,
  unsent: Map<Size, IdSet> = Map(),  // by the slot's id, the objects that have yet to move on
  turn: Size = 0,                    // the position in `unsent` of the slot that was sent last
  pending: Agenda,                   // other facts whose consequences have yet to be drawn
}

fn Solver.new(app: App, take forgetful: Forgetful) -> Solver {
  claim result.is_consistent() and result.misses_nothing(app)
  claim every fact: Fact { result.known.has(fact) == is_initial(app, fact) }
  claim identical(result.known.forgetful, forgetful)

  pending = Agenda(forgetful.costly)
  var solver = Solver { known: Facts(forgetful), pending }
  solver.learn(app, rules.initial_facts(app))
  solver
}

fn Solver.is_done(self) -> Bool { @pending.is_empty() and @unsent.is_empty() }

// Returns how many steps that counts as. A send is none, since it finds no call.
fn Solver.advance(edit self, app: App) -> Size {
  proved require @is_consistent(), @misses_nothing(app)
  claim @is_consistent() and @misses_nothing(app)
  claim is_step(app, old @known, @known)

  if @pending.is_round_over() and not @unsent.is_empty() {
    @send(app)
    return 0
  }

  @conclude(app)
  1
}

fn Solver.conclude(edit self, app: App) {
  proved require @is_consistent(), @misses_nothing(app)
  claim @is_consistent() and @misses_nothing(app)
  claim is_step(app, old @known, @known)

  cause = @pending.pop()
  if cause is :flows(from, into) {
    target = @known.slot_id(into)
    @receive(app, target, @known.not_in(target, @known.cells[@known.slot_id(from)].held))
  } else {
    @learn(app, rules.consequences(app, @known.forgetful, cause))
  }
}

// The slots take turns, so that objects gather in each before it's sent again.
fn Solver.send(edit self, app: App) {
  proved require @is_consistent(), @misses_nothing(app)
  claim @is_consistent() and @misses_nothing(app)
  claim is_step(app, old @known, @known)

  @turn = (if @turn > 0 { @turn } else { @unsent.size }) - 1
  source = @unsent.key_at(@turn)
  ids = @unsent.swap_remove(source) else panic("the slot was just found there")
  slot = @known.slots.key_at(source)
  if rules.is_accessed(app, slot) {
    @pending.push_all(@known.objects_with(ids).map(object => :holds(slot, object)))
  }

  @spread(app, ids, @known.cells[source].successors.keys())
}

fn Solver.spread(edit self, app: App, ids: IdSet, targets: [Size]) {
  proved require @is_consistent(),
    every id: Size {
      if ids.has(id) { id < @known.objects.size }
    }

  claim @is_consistent() and @keeps_up_with(app, old self)
  claim every fact: Fact {
    @known.has(fact)
      == ((old @known).has(fact)
        or any target in targets { (old @known).is_among(fact, target, ids) })
  }

  for done, target in targets {
    invariant @is_consistent() and @keeps_up_with(app, old self)
    invariant every fact: Fact {
      @known.has(fact)
        == ((old @known).has(fact)
          or any i in 0..done { (old @known).is_among(fact, targets[i], ids) })
    }

    @receive(app, target, @known.not_in(target, ids))
  }
}

// Adds objects that are new to a slot, and queues them.
fn Solver.receive(edit self, app: App, target: Size, ids: IdSet) {
  proved require @is_consistent(),
    every id: Size {
      if ids.has(id) { id < @known.objects.size }
    }

  claim @is_consistent() and @keeps_up_with(app, old self)
  claim identical(@known.objects, old @known.objects) and identical(@known.slots, old @known.slots)
  claim every fact: Fact {
    @known.has(fact) == ((old @known).has(fact) or (old @known).is_among(fact, target, ids))
  }

  if ids.is_empty() { return }

  @known.add_held(target, ids)
  @queue(app, target, ids)
}

// Adds the facts, and queues those that are new.
fn Solver.learn(edit self, app: App, effects: [Fact]) {
  proved require @is_consistent()
  claim @is_consistent() and @keeps_up_with(app, old self)
  claim every fact: Fact {
    @known.has(fact) == ((old @known).has(fact) or effects.has(fact))
  }

  for effect in effects { @learn_one(app, effect) }
}

fn Solver.learn_one(edit self, app: App, effect: Fact) {
  proved require @is_consistent()
  claim @is_consistent() and @keeps_up_with(app, old self)
  claim every fact: Fact {
    @known.has(fact) == ((old @known).has(fact) or fact == effect)
  }

  if not @known.add(effect) { return }
  if effect is :holds(slot, object) {
    @queue(app, @known.slot_id(slot), IdSet.of(@known.object_id(object)))
  } else {
    @pending.push(effect)
  }
}

// Many slots lead nowhere. If a flow from one is found later, it takes all that the slot holds.
fn Solver.queue(edit self, app: App, source: Size, ids: IdSet) {
  proved require @is_consistent(),
    every id: Size {
      if ids.has(id) { @known.has_held(source, id) }
    }

  claim @is_consistent()
  claim identical(@known, old @known) and identical(@pending, old @pending)
  claim every fact: Fact {
    if (old self).is_unsent(fact) { @is_unsent(fact) }
  }

  claim every cause: Fact {
    every effect: Fact {
      if @known.is_among(cause, source, ids) { not @misses_effect(app, cause, effect) }
    }
  }

  claim every from: Slot {
    every into: Slot {
      every object: Object {
        if @known.is_among(:holds(from, object), source, ids) {
          not @misses_move(from, into, object)
        }
      }
    }
  }

  has_flows = not @known.cells[source].successors.is_empty()
  if has_flows or rules.is_accessed(app, @known.slots.key_at(source)) {
    @unsent.get_or_insert(source, IdSet()).add_all(ids)
  }
}
