// Finds what sets off the uses in a routine, with a shortest path for each trigger.
import ./app { AllocationId, App, CallId, RoutineId }
import ./call_path { CallPath, Tree }
import ./facts { Edge, Facts, Frame }
import ./links { Link, LinksByCallee }
import ./source { Position }
import ./tails { Tails }

// A registration is just what its `registers` line says, so it may stand for many edges.
pub type Trigger =
  | entry(RoutineId)
  | registration(call: CallId, method: RoutineId, receiver: AllocationId)

// Entry points come first.
pub fn Trigger.source_order(self, app: App) -> (Int, List<Position>) {
  match self {
    :entry(routine) => (0, [app.routines[routine].at])
    :registration(call, method, receiver) =>
      (1, [app.calls[call].at, app.allocations[receiver].at, app.routines[method].at])
  }
}

fn trigger_of(registration: Edge) -> Trigger {
  :method(_, receiver) = registration.callee.context else panic("a callback is a method")
  :registration(registration.call, registration.callee.routine, receiver.allocation)
}

// What the searches for all the routines share.
pub type Finder {
  frames: Map<RoutineId, List<Size>>,
  entries: Set<Size>,
  calls: LinksByCallee,
  registrations: LinksByCallee,
  heads: Tree,
}

pub fn Finder.new(app: App, facts: Facts) -> Finder {
  ids = List.filled_by(facts.frames.size, id => Size(id))
  Finder {
    frames: ids.group_by(id => facts.frames.key_at(id).routine),
    entries: Set.of(app.entry_points.map(routine => facts.frame_id(Frame {
      routine,
      context: :entry,
    }))),
    calls: links.of_kind(app, facts, :direct),
    registrations: links.of_kind(app, facts, :callback),
    heads: Tree(app, facts),
  }
}

// The routine has to be one that runs.
pub fn Finder.find(self, app: App, facts: Facts, routine: RoutineId) -> Map<Trigger, CallPath> {
  ends = tails.search(@calls, @frames[routine])
  var paths = Map<Trigger, CallPath>(), registrations = List<Link>()
  for id, _ in ends {
    if @entries.has(id) {
      entry = facts.frames.key_at(id)
      paths[:entry(entry.routine)] = CallPath { entry, edges: tails.edges_from(facts, ends, id) }
    }

    if @registrations.get(id) is some(found) { registrations.extend(found) }
  }

  for trigger, group in registrations.group_by(link => trigger_of(facts.edges.key_at(link.edge))) {
    paths[trigger] = @best_path(app, facts, ends, group)
  }

  paths
}

// Only the shortest paths are put together, since the others could be many and long.
fn Finder.best_path(self, app: App, facts: Facts, ends: Tails, registrations: [Link]) -> CallPath {
  least = registrations.map(link => @length_by(facts, ends, link)).min()
  shortest = registrations.filter(link => @length_by(facts, ends, link) == least)
  best = shortest.min_by(link => @path_by(app, facts, ends, link).source_order(app))
    else panic("a trigger has a registration")

  @path_by(app, facts, ends, best)
}

fn Finder.length_by(self, facts: Facts, ends: Tails, registration: Link) -> Int {
  caller = facts.frames.key_at(registration.caller)
  @heads.length_to(caller) + 1 + ends[registration.callee].length
}

// The best path that has this as its last registration.
fn Finder.path_by(self, app: App, facts: Facts, ends: Tails, registration: Link) -> CallPath {
  edge = facts.edges.key_at(registration.edge)
  var path = @heads.path_to(app, facts, edge.caller)
  path.edges.push(edge)
  path.edges.append(tails.edges_from(facts, ends, registration.callee))
  path
}
