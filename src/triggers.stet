// Finds what sets off the uses in a routine, with a shortest path for each trigger.
import ./app { App, RoutineId }
import ./call_path { CallPath }
import ./facts { Facts, Frame }
import ./links { LinksByCallee }
import ./source { Position }
import ./tails

pub type Trigger = entry(RoutineId)

pub fn Trigger.source_order(self, app: App) -> Position {
  match self {
    :entry(routine) => app.routines[routine].at
  }
}

// What the searches for all the routines share.
pub type Finder { frames: Map<RoutineId, List<Size>>, entries: Set<Size>, calls: LinksByCallee }

pub fn Finder.new(app: App, facts: Facts) -> Finder {
  ids = List.filled_by(facts.frames.size, id => Size(id))
  Finder {
    frames: ids.group_by(id => facts.frames.key_at(id).routine),
    entries: Set.of(app.entry_points.map(routine => facts.frame_id(Frame {
      routine,
      context: :entry,
    }))),
    calls: links.of_kind(app, facts, :direct),
  }
}

// The routine has to be one that runs.
pub fn Finder.find(self, facts: Facts, routine: RoutineId) -> Map<Trigger, CallPath> {
  ends = tails.search(@calls, @frames[routine])
  var paths = Map<Trigger, CallPath>()
  for id, _ in ends {
    if @entries.has(id) {
      entry = facts.frames.key_at(id)
      paths[:entry(entry.routine)] = CallPath { entry, edges: tails.edges_from(facts, ends, id) }
    }
  }

  paths
}
