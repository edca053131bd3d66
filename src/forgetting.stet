// Decides what recursive code forgets. That rests only on the calls that lead to it, so code that
// isn't reached, or shares nothing with it, has no say.
//
// Finding more calls can only add to what's chosen here, and forgetting more can only add to the
// calls. So the solver ends with the same choice in whatever order it works, and whenever it looks.
import ./app { AllocationId, App, CallId, RoutineId }
import ./cycles { Link }
import ./facts { Edge, Forgetful }
import ./recursion { is_recursive }

// How much the analysis puts up with before it forgets anything. README.md states the limit.
pub data Patience {
  chains: Size = 128,          // that may lead to a recursive routine
  first_look: Size = 100_000,  // steps before the solver asks, which only affects its speed
}

pub fn choose(app: App, edges: Set<Edge>, patience: Patience) -> Forgetful {
  claim every routine in result.routines { is_recursive(app, edges, routine) }

  chains = count_chains(app, edges, patience.chains + 1)
  routines = recursion.find(app, edges).filter(routine => chains[Int(routine)] > patience.chains)
  Forgetful { routines, blurred: recursion.led_to(edges, routines) }
}

// For each routine, in how many ways its three nearest calls can be chosen, up to a limit. A
// method call counts once for each `new` of its receivers, since each of those multiplies the work.
fn count_chains(app: App, edges: Set<Edge>, limit: Int) -> List<Int> {
  var calls = Set<(CallId, AllocationId?, Link)>()
  for edge in edges { calls.add((edge.call, edge.receiver, recursion.link(edge))) }

  var chains = List.filled(app.routines.size, 1)
  for _ in 0..3 {
    var longer = List.filled(app.routines.size, 0)
    for entry in app.entry_points { longer[Int(entry)] = 1 }
    for (_, _, link) in calls {
      longer[Int(link.to)] = min(longer[Int(link.to)] + chains[Int(link.from)], limit)
    }

    chains = longer
  }

  chains
}
