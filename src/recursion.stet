// Finds the recursive routines among the calls that the analysis has found. The source alone
// wouldn't do, since a method that hands its work to another of the same name isn't recursive.
import ./app { App, RoutineId }
import ./cycles { Link }
import ./facts { Edge }

// A routine is recursive if its calls and registrations can lead back to it.
pub spec fn is_recursive(edges: Set<Edge>, routine: RoutineId) -> Bool {
  any edge in edges {
    edge.callee.routine == routine and leads_to(edges, routine, edge.caller.routine)
  }
}

// Whether any set that has `start`, and all that its routines call, has `end`.
pub spec fn leads_to(edges: Set<Edge>, start: RoutineId, end: RoutineId) -> Bool {
  every reached: Set<RoutineId> {
    if reached.has(start) and has_targets(edges, reached) { reached.has(end) }
  }
}

spec fn has_targets(edges: Set<Edge>, reached: Set<RoutineId>) -> Bool {
  every edge in edges {
    if reached.has(edge.caller.routine) { reached.has(edge.callee.routine) }
  }
}

pub fn find(app: App, edges: Set<Edge>) -> Set<RoutineId> {
  claim every routine in result { is_recursive(edges, routine) }

  all = links(edges)
  on_cycles = cycles.links_on_cycles(app.routines.size, all)
  var recursive = Set<RoutineId>()
  for found in all {
    if on_cycles.has(found) {
      proof links_lead_to(edges, all, found.to, found.from)
      recursive.add(found.to)
    }
  }

  recursive
}

// These routines, and all that they lead to.
pub fn led_to(edges: Set<Edge>, starts: Set<RoutineId>) -> Set<RoutineId> {
  claim every routine in result {
    any start in starts { leads_to(edges, start, routine) }
  }

  if starts.is_empty() { return Set() }

  all = links(edges)
  roots = cycles.roots(all, starts.keys(), :forward)

  Set.of(roots.keys())
}

fn links(edges: Set<Edge>) -> List<Link> {
  claim are_links_of(edges, result)

  var distinct = Set<Link>()
  for edge in edges { distinct.add(link(edge)) }
  distinct.keys()
}

spec fn are_links_of(edges: Set<Edge>, found: [Link]) -> Bool {
  every one in found {
    any edge in edges { link(edge) == one }
  }
}

fn link(edge: Edge) -> Link { Link { from: edge.caller.routine, to: edge.callee.routine } }

proof fn links_lead_to(edges: Set<Edge>, followed: [Link], start: RoutineId, end: RoutineId) {
  require are_links_of(edges, followed), cycles.leads_to(followed, start, end)
  claim leads_to(edges, start, end)
}
