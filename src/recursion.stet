// Finds an app's recursions, and the code that they lead to.
import ./app { RoutineId }
import ./facts { Direction, Edge }
import ./routine_graph { Arc, RoutineGraph, are_found }

// Routines that lead to each other, or one that calls itself.
pub type Recursion = List<RoutineId>

// A routine is recursive if its calls and registrations can lead back to it.
pub spec fn is_recursive(edges: Set<Edge>, routine: RoutineId) -> Bool {
  any edge in edges {
    edge.callee.routine == routine and leads_to(edges, routine, edge.caller.routine)
  }
}

// Whether any set that has `start`, and all that its routines call, has `end`.
pub spec fn leads_to(edges: Set<Edge>, start: RoutineId, end: RoutineId) -> Bool {
  every reached: Set<RoutineId> {
    if reached.has(start) and has_targets(edges, reached) { reached.has(end) }
  }
}

spec fn has_targets(edges: Set<Edge>, reached: Set<RoutineId>) -> Bool {
  every edge in edges {
    if reached.has(edge.caller.routine) { reached.has(edge.callee.routine) }
  }
}

pub fn find(edges: Set<Edge>, graph: RoutineGraph) -> List<Recursion> {
  proved require are_found(edges, graph.arcs)
  claim every recursion in result {
    every routine in recursion { is_recursive(edges, routine) }
  }

  recursive = Set.of(arcs_on_cycles(edges, graph).map(arc => arc.target)).keys()
  prove every routine in recursive { is_recursive(edges, routine) }
  recursive.group_by(routine => graph.component(routine)).values()
}

// These routines, and all that they lead to.
pub fn led_to(edges: Set<Edge>, graph: RoutineGraph, starts: Set<RoutineId>) -> Set<RoutineId> {
  proved require are_found(edges, graph.arcs)
  claim every routine in result {
    any start in starts { leads_to(edges, start, routine) }
  }

  if starts.is_empty() { return Set() }

  Set.of(roots(edges, graph.arcs, starts.keys(), :forward).keys())
}

// The graph's components aren't proved, so they only propose arcs. One is kept if a search finds a
// routine that leads to its caller, and another finds that its target leads to the same routine.
fn arcs_on_cycles(edges: Set<Edge>, graph: RoutineGraph) -> List<Arc> {
  proved require are_found(edges, graph.arcs)
  claim are_found(edges, result) and every arc in result { leads_to(edges, arc.target, arc.caller) }

  proposed = graph.arcs.filter(arc => graph.component(arc.caller) == graph.component(arc.target))
  starts = proposed.map(arc => arc.caller)
  sources = roots(edges, proposed, starts, :forward)
  sinks = roots(edges, proposed, starts, :backward)
  proposed.filter(arc => sources.get(arc.caller) is some(root) and sinks.get(arc.target) == root)
}

spec fn finds(edges: Set<Edge>, direction: Direction, root: RoutineId, routine: RoutineId) -> Bool {
  if direction is :forward {
    leads_to(edges, root, routine)
  } else {
    leads_to(edges, routine, root)
  }
}

// Searches from each start that isn't found yet. Returns where each routine was found from.
fn roots(
  edges: Set<Edge>,
  arcs: [Arc],
  starts: [RoutineId],
  direction: Direction,
) -> Map<RoutineId, RoutineId> {
  proved require are_found(edges, arcs)
  claim every routine, root in result {
    starts.has(root) and finds(edges, direction, root, routine)
  }

  arcs_at = arcs.group_by(arc => arc.ends(direction).0)
  var found = Map<RoutineId, RoutineId>()
  for first in starts {
    invariant every routine, root in found {
      starts.has(root) and finds(edges, direction, root, routine)
    }

    var waiting: List<RoutineId> = [first]
    while waiting.pop() is some(next) {
      invariant every routine, root in found {
        starts.has(root) and finds(edges, direction, root, routine)
      }

      invariant every routine in waiting { finds(edges, direction, first, routine) }

      if found.has(next) { continue }

      found[next] = first
      for arc in arcs_at.get(next) else continue {
        invariant every routine in waiting { finds(edges, direction, first, routine) }

        prove arcs.has(arc) and arc.ends(direction).0 == next
        waiting.push(arc.ends(direction).1)
      }
    }
  }

  found
}
