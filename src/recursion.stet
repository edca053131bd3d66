// Finds the recursive routines among the calls that the analysis has found. The source alone
// wouldn't do, since a method that hands its work to another of the same name isn't recursive.
import ./app { App, CallKind, RoutineId }
import ./cycles { Link }
import ./facts { Edge }

// A routine is recursive if its calls can lead back to it. So is a callback that can lead to its
// own registration, but the code in between isn't, or a factory that registers its buttons often
// would be.
pub spec fn is_recursive(app: App, edges: Set<Edge>, routine: RoutineId) -> Bool {
  any edge in edges {
    edge.callee.routine == routine and leads_back(app, edges, edge)
  }
}

// Whether a call's target leads to its caller: any set that has the target, and all that its
// routines call, has the caller.
spec fn leads_back(app: App, edges: Set<Edge>, last: Edge) -> Bool {
  every reached: Set<RoutineId> {
    if reached.has(last.callee.routine) and has_targets(app, edges, last, reached) {
      reached.has(last.caller.routine)
    }
  }
}

spec fn has_targets(app: App, edges: Set<Edge>, last: Edge, reached: Set<RoutineId>) -> Bool {
  every edge in edges {
    if may_precede(app, edge, last) and reached.has(edge.caller.routine) {
      reached.has(edge.callee.routine)
    }
  }
}

// Only a cycle that ends with a registration may go by way of others.
spec fn may_precede(app: App, edge: Edge, last: Edge) -> Bool {
  is_callback(app, last) or not is_callback(app, edge)
}

spec fn is_callback(app: App, edge: Edge) -> Bool {
  app.calls.get(Int(edge.call)) is some(call) and call.kind is :callback
}

pub fn find(app: App, edges: Set<Edge>) -> Set<RoutineId> {
  claim every routine in result { is_recursive(app, edges, routine) }

  direct = links(app, edges, with_callbacks: false)
  all = links(app, edges, with_callbacks: true)
  by_calls = cycles.links_on_cycles(app.routines.size, direct)
  by_callbacks_too = cycles.links_on_cycles(app.routines.size, all)

  var recursive = Set<RoutineId>()
  for edge in edges {
    on_cycles = if is_direct(app, edge) { by_calls } else { by_callbacks_too }
    if on_cycles.has(link(edge)) {
      proof cycle_leads_back(app, edges, edge, if is_callback(app, edge) { all } else { direct })
      recursive.add(edge.callee.routine)
    }
  }

  recursive
}

// These routines, and all that they lead to.
pub fn led_to(edges: Set<Edge>, starts: Set<RoutineId>) -> Set<RoutineId> {
  if starts.is_empty() { return Set() }

  Set.of(cycles.roots(Set.of(edges.map(link)).keys(), starts.keys(), :forward).keys())
}

fn links(app: App, edges: Set<Edge>, with_callbacks: Bool) -> List<Link> {
  claim every found in result {
    any edge in edges {
      link(edge) == found and (with_callbacks or not is_callback(app, edge))
    }
  }

  var distinct = Set<Link>()
  for edge in edges {
    if with_callbacks or is_direct(app, edge) { distinct.add(link(edge)) }
  }

  distinct.keys()
}

fn is_direct(app: App, edge: Edge) -> Bool { app.calls[edge.call].kind is :direct }

pub fn link(edge: Edge) -> Link { Link { from: edge.caller.routine, to: edge.callee.routine } }

proof fn cycle_leads_back(app: App, edges: Set<Edge>, last: Edge, followed: [Link]) {
  require cycles.leads_to(followed, last.callee.routine, last.caller.routine)
  require every found in followed {
    any edge in edges { link(edge) == found and may_precede(app, edge, last) }
  }

  claim leads_back(app, edges, last)
}
