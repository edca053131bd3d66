// Applies the rules until they give nothing new.
part solver_proof

import ./app { App }
import ./facts { Fact, Facts, Forgetful, Frame, Object, Slot }
import ./guarantees { has_receivers, is_closed_under_calls, runs_only_from_entry_points }
import ./id_set { IdSet }
import ./recursion
import ./rulebook { follows, is_complete, is_initial, is_transfer }
import ./rules

// An app with no widely shared code takes fewer steps than this for each variable.
const steps_per_variable = 16

// Recursion can multiply trails until even a small app takes minutes. So when the analysis has
// taken more steps than the app's size explains, and each time that their number doubles after
// that, it looks for recursive routines. If it finds new ones, it makes them forgetful and starts
// again.
pub fn solve(app: App, spare_steps: Size = 100_000) -> Facts {
  // Nothing that the rules give is missed.
  claim is_complete(app, result)

  // Nothing else is added: every complete set of facts has all of these.
  claim every other: Facts {
    if identical(other.forgetful, result.forgetful) and is_complete(app, other) {
      other.has_all(result)
    }
  }

  // Dead code doesn't run, and a method isn't a target without a receiver.
  claim runs_only_from_entry_points(app, result)
  claim has_receivers(app, result)

  var solver = Solver(app, Set())
  var steps = 0, next_look = spare_steps + steps_per_variable * app.variables.size
  while not solver.is_done() {
    solver.step(app)
    steps += 1
    if steps < next_look { continue }

    next_look *= 2
    recursive = recursion.find(app, solver.known.edges)
    if not solver.known.forgetful.has_all(recursive) {
      solver = Solver(app, recursive.union(solver.known.forgetful))
    }
  }

  take solver.known
}

// Objects move along flows in sets. One at a time would be too slow, since each call that adds to a
// list makes a node of its own, and sees the nodes of all the others.
type Solver {
  known: Facts,
  unsent: Map<Size, IdSet> = Map(),  // by the slot's id, the objects that have yet to move on
  turn: Size = 0,                    // the position in `unsent` of the slot that was sent last
  pending: List<Fact> = [],          // other facts whose consequences have yet to be drawn
}

fn Solver.new(app: App, take forgetful: Forgetful) -> Solver {
  var solver = Solver { known: Facts(forgetful) }
  solver.learn(app, rules.initial_facts(app))
  solver
}

fn Solver.is_done(self) -> Bool { @pending.is_empty() and @unsent.is_empty() }

fn Solver.step(edit self, app: App) {
  if @pending.is_empty() { @send(app) } else { @conclude(app) }
}

fn Solver.conclude(edit self, app: App) {
  cause = @pending.remove(@pending.size - 1)
  if cause is :flows(from, into) {
    target = @known.slot_id(into)
    @receive(app, target, @known.not_in(target, @known.cells[@known.slot_id(from)].held))
  } else {
    @learn(app, rules.consequences(app, @known.forgetful, cause))
  }
}

// The slots take turns, so that objects gather in each before it's sent again.
fn Solver.send(edit self, app: App) {
  @turn = (if @turn > 0 { @turn } else { @unsent.size }) - 1
  source = @unsent.key_at(@turn)
  ids = @unsent.swap_remove(source) else panic("the slot was just found there")
  slot = @known.slots.key_at(source)
  if rules.is_accessed(app, slot) {
    @pending.append(@known.objects_with(ids).map(object => :holds(slot, object)))
  }

  for target in @known.cells[source].successors.keys() {
    @receive(app, target, @known.not_in(target, ids))
  }
}

// Adds objects that are new to a slot, and queues them.
fn Solver.receive(edit self, app: App, target: Size, ids: IdSet) {
  if ids.is_empty() { return }

  @known.add_held(target, ids)
  @queue(app, target, ids)
}

// Adds the facts, and queues those that are new.
fn Solver.learn(edit self, app: App, effects: [Fact]) {
  for effect in effects {
    if not @known.add(effect) { continue }
    if effect is :holds(slot, object) {
      @queue(app, @known.slot_id(slot), IdSet.of(@known.object_id(object)))
    } else {
      @pending.push(effect)
    }
  }
}

// Many slots lead nowhere. If a flow from one is found later, it takes all that the slot holds.
fn Solver.queue(edit self, app: App, source: Size, ids: IdSet) {
  has_flows = not @known.cells[source].successors.is_empty()
  if has_flows or rules.is_accessed(app, @known.slots.key_at(source)) {
    @unsent.get_or_insert(source, IdSet()).add_all(ids)
  }
}
