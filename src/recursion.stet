// Finds the recursive routines among the calls that the analysis has found. The source alone
// wouldn't do, since a method that hands its work to another of the same name isn't recursive.
import graph
import ./app { App, RoutineId }
import ./facts { Edge }

// A routine is recursive if its calls can lead back to it. So is a callback that can lead to its
// own registration, but the code in between isn't, or a factory that registers its buttons often
// would be.
pub fn find(app: App, edges: Set<Edge>) -> Set<RoutineId> {
  by_calls = components(app, edges, edge => is_direct(app, edge))
  by_callbacks_too = components(app, edges, _ => true)

  var recursive = Set<RoutineId>()
  for edge in edges {
    component = if is_direct(app, edge) { by_calls } else { by_callbacks_too }
    if component[Int(edge.caller.routine)] == component[Int(edge.callee.routine)] {
      recursive.add(edge.callee.routine)
    }
  }

  recursive
}

fn is_direct(app: App, edge: Edge) -> Bool { app.calls[edge.call].kind is :direct }

// Numbers the routines, so that two have the same number if each leads to the other.
fn components(app: App, edges: Set<Edge>, should_follow: fn(Edge) -> Bool) -> List<u32> {
  var links = Set<(Int, Int)>()
  for edge in edges {
    if should_follow(edge) {
      links.add((Int(edge.caller.routine), Int(edge.callee.routine)))
    }
  }

  calls = graph.Graph.from_edges(app.routines.size, links.keys())
    else panic("a call is between two of the app's routines")
  calls.strongly_connected_components().labels
}
