// Decides what recursive code forgets. That rests only on the calls that lead to it, so code that
// isn't reached, or shares nothing with it, has no say.
//
// Finding more calls can only add to what's chosen here, and forgetting more can only add to the
// calls. So the solver ends with the same choice in whatever order it works, and whenever it looks.
import ./app { AllocationId, App, CallId, RoutineId }
import ./cycles { Link }
import ./facts { Edge, Forgetful }
import ./recursion { is_recursive }

// How much the analysis puts up with before it forgets anything. README.md states the two limits.
pub data Patience {
  chains: Size = 128,          // that may lead to a recursive routine
  recursive_calls: Size = 10,  // of one function, before they count as one
  first_look: Size = 100_000,  // steps before the solver asks, which only affects its speed
}

pub fn choose(app: App, edges: Set<Edge>, patience: Patience) -> Forgetful {
  claim every routine in result.routines { is_recursive(app, edges, routine) }

  chains = count_chains(app, edges, patience.chains + 1)
  routines = recursion.find(app, edges).filter(routine => chains[Int(routine)] > patience.chains)
  if routines.is_empty() { return Forgetful {} }

  // A function's context is made of calls too, so it multiplies just as a trail does.
  var merged_calls = Set<CallId>()
  for function, calls in recursive_calls(app, edges) {
    if routines.has(function) and calls.size > patience.recursive_calls {
      merged_calls.add_all(calls)
    }
  }

  Forgetful { routines, merged_calls }
}

// For each function, the calls of it that it can lead to.
fn recursive_calls(app: App, edges: Set<Edge>) -> Map<RoutineId, Set<CallId>> {
  on_cycles = recursion.direct_cycles(app, edges)
  var found = Map<RoutineId, Set<CallId>>()
  for edge in edges {
    if edge.callee.context is :function(_, _) and on_cycles.has(recursion.link(edge)) {
      found.get_or_insert(edge.callee.routine, Set()).add(edge.call)
    }
  }

  found
}

// For each routine, in how many ways its three nearest calls can be chosen, up to a limit. A
// method call counts once for each `new` of its receivers, since each of those multiplies the work.
fn count_chains(app: App, edges: Set<Edge>, limit: Int) -> List<Int> {
  var calls = Set<(CallId, AllocationId?, Link)>()
  for edge in edges { calls.add((edge.call, edge.receiver, recursion.link(edge))) }

  var chains = List.filled(app.routines.size, 1)
  for _ in 0..3 {
    var longer = List.filled(app.routines.size, 0)
    for entry in app.entry_points { longer[Int(entry)] = 1 }
    for (_, _, link) in calls {
      longer[Int(link.to)] = min(longer[Int(link.to)] + chains[Int(link.from)], limit)
    }

    chains = longer
  }

  chains
}
