// Finds the files whose code leads to each use.
import graph
import ./app { App, RoutineId }
import ./facts { Facts }

// For each running routine that has a use, the files on any call path to it. There's one search
// from each file, since callbacks that lead back to a menu would make one from each use slow.
pub fn find(app: App, facts: Facts) -> Map<RoutineId, Set<Size>> {
  links =
    facts.edges.map(edge => (Int(facts.frame_id(edge.caller)), Int(facts.frame_id(edge.callee))))
  calls = graph.Graph.from_edges(facts.frames.size, links) else panic("each end is a frame's id")
  routines = facts.frames.map(frame => frame.routine)
  frames = List.filled_by(routines.size, id => Int(id))

  var found = Map<RoutineId, Set<Size>>()
  for file, starts in frames.group_by(id => app.routines[routines[id]].at.file) {
    for id in calls.reachable(starts) {
      routine = routines[id]
      if not app.routines[routine].uses.is_empty() { found.get_or_insert(routine, Set()).add(file) }
    }
  }

  found
}
