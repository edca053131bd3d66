// Decides what's forgotten. That rests only on the calls that lead to a recursion, follow from it
// or make its receivers, so code that isn't reached, or shares nothing with it, has no say.
//
// Finding more calls can only add to what's chosen here, and forgetting more can only add to the
// calls. So the solver ends with the same choice in whatever order it works, and whenever it looks.
import ./app { App, RoutineId }
import ./chains { Chains }
import ./facts { Edge, Forgetful }
import ./recursion { is_recursive, leads_to }
import ./routine_graph { RoutineGraph }

// How much the analysis puts up with before it forgets anything. README.md states the limit.
pub data Patience {
  chains: Size = 1000,         // that one recursion may have
  first_look: Size = 100_000,  // steps before the solver asks, which only affects its speed
}

pub fn choose(app: App, edges: Set<Edge>, patience: Patience) -> Forgetful {
  claim every routine in result.costly { is_recursive(edges, routine) }
  claim every routine in result.blurred {
    any start in result.costly { leads_to(edges, start, routine) }
  }

  graph = RoutineGraph(app, edges)
  recursions = recursion.find(edges, graph)
  if recursions.is_empty() { return Forgetful {} }

  counts = Chains(app, edges, graph, cap: patience.chains + 1)
  var costly = Set<RoutineId>()
  for routines in recursions {
    if counts.count(graph, routines) > patience.chains { costly.extend(routines) }
  }

  Forgetful { costly, blurred: recursion.led_to(edges, graph, costly) }
}
