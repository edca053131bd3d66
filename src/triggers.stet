// Finds what sets off the uses in a routine, with a shortest path for each trigger.
part triggers_proof

import ./app { AllocationId, App, CallId, RoutineId }
import ./call_path { CallPath, Tree, is_call_path }
import ./facts { Edge, Facts, Frame, FrameId }
import ./links { Link, LinksByCallee }
import ./rulebook
import ./source { Position }
import ./tails { Tails, is_direct_after }

// A registration is just what its `registers` line says, so it may stand for many edges.
pub type Trigger =
  | entry(RoutineId)
  | registration(call: CallId, method: RoutineId, receiver: AllocationId)

// Entry points come first.
pub fn Trigger.source_order(self, app: App) -> (Int, List<Position>) {
  match self {
    :entry(routine) => (0, [app.routines[routine].at])
    :registration(call, method, receiver) =>
      (1, [app.calls[call].at, app.allocations[receiver].at, app.routines[method].at])
  }
}

pub type Paths = Map<Trigger, CallPath>

// Whether a path has this trigger as its last registration, or starts there and has none.
pub spec fn sets_off(app: App, trigger: Trigger, path: CallPath) -> Bool {
  match trigger {
    :entry(routine) => path.entry.routine == routine and is_direct_after(app, path, 0)
    :registration(_, _, _) => any i in 0..path.edges.size {
      is_last_registration(app, path, i, trigger)
    }
  }
}

spec fn is_last_registration(app: App, path: CallPath, i: Int, trigger: Trigger) -> Bool {
  path.edges.get(i) is some(edge)
    and links.is_of_kind(app, edge, :callback)
    and registers(edge, trigger)
    and is_direct_after(app, path, i + 1)
}

spec fn registers(edge: Edge, trigger: Trigger) -> Bool {
  edge.receiver is some(receiver)
    and trigger == :registration(edge.call, edge.callee.routine, receiver)
}

pub spec fn goes_to(app: App, facts: Facts, routine: RoutineId, path: CallPath) -> Bool {
  is_call_path(app, facts, path) and path.end().routine == routine
}

// Whether each path goes to the routine, and is set off by its trigger.
pub spec fn are_paths(app: App, facts: Facts, routine: RoutineId, paths: Paths) -> Bool {
  every trigger, path in paths {
    goes_to(app, facts, routine, path) and sets_off(app, trigger, path)
  }
}

spec fn has_within(paths: Paths, trigger: Trigger, length: Int) -> Bool {
  paths.get(trigger) is some(path) and path.edges.size <= length
}

fn trigger_of(registration: Edge) -> Trigger {
  receiver = registration.receiver else panic("a callback is a method")
  :registration(registration.call, registration.callee.routine, receiver)
}

type Groups = Map<Trigger, List<Link>>

// What the searches for all the routines share.
pub type Finder {
  entries: Set<FrameId>,
  calls: LinksByCallee,
  registrations: LinksByCallee,
  heads: Tree,
}

pub fn Finder.new(app: App, facts: Facts) -> Finder {
  claim result.is_for(app, facts)

  Finder {
    entries: Set.of(app.entry_points.map(routine => facts.frame_id(Frame {
      routine,
      context: :entry,
    }))),
    calls: links.of_kind(app, facts, :direct),
    registrations: links.of_kind(app, facts, :callback),
    heads: Tree(app, facts),
  }
}

pub fn Finder.find(self, app: App, facts: Facts, routine: RoutineId, frames: [FrameId]) -> Paths {
  proved require @is_for(app, facts), facts.are_frames_of(routine, frames)
  claim are_paths(app, facts, routine, result)

  // No trigger is left out, and none has a shorter path.
  claim every path: CallPath {
    every trigger: Trigger {
      if goes_to(app, facts, routine, path) and sets_off(app, trigger, path) {
        has_within(result, trigger, path.edges.size)
      }
    }
  }

  ends = tails.search(app, facts, @calls, routine, frames)
  var paths = @from_entry_points(app, facts, routine, ends)
  spec from_entries = paths
  groups = @registrations_by_trigger(app, facts, ends)
  for trigger, group in groups {
    invariant are_paths(app, facts, routine, paths)
    invariant every entry: RoutineId { paths.get(:entry(entry)) == from_entries.get(:entry(entry)) }
    invariant every done, others in groups {
      _rest.has(done) or has_best(app, facts, ends, paths, done, others)
    }

    paths[trigger] = @best_path(app, facts, routine, ends, trigger, group)
  }

  prove every path: CallPath {
    every trigger: Trigger {
      if goes_to(app, facts, routine, path) and sets_off(app, trigger, path) {
        has_within(paths, trigger, path.edges.size)
      }
    }
  } by {
    end_runs(app, facts, self, path)
    prove if trigger is :entry(_) { tails.covers(facts, ends, path, 0) }
    prove every i in 0..path.edges.size {
      if is_last_registration(app, path, i, trigger) { has_within(paths, trigger, path.edges.size) }
    } by {
      prove tails.covers(facts, ends, path, i + 1)
      registration_is_found(app, facts, @registrations, ends, groups, paths, path, i, trigger)
    }
  }

  paths
}

fn Finder.from_entry_points(
  self,
  app: App,
  facts: Facts,
  routine: RoutineId,
  ends: Tails,
) -> Paths {
  proved require @is_for(app, facts), tails.lead_to(app, facts, routine, ends)
  claim are_paths(app, facts, routine, result)
  claim every id, tail in ends {
    if @entries.has(id) {
      has_within(result, :entry(facts.frames.key_at(id).routine), tail.length)
    }
  }

  var paths = Paths()
  for id, _ in ends {
    invariant are_paths(app, facts, routine, paths)
    invariant every done, tail in ends {
      if @entries.has(done) and not _rest.has(done) {
        has_within(paths, :entry(facts.frames.key_at(done).routine), tail.length)
      }
    }

    if not @entries.has(id) { continue }

    entry = facts.frames.key_at(id)
    paths[:entry(entry.routine)] =
      tails.finish(app, facts, routine, ends, CallPath { entry, edges: [] })
  }

  paths
}

// The registrations of the frames that have tails.
fn Finder.registrations_by_trigger(self, app: App, facts: Facts, ends: Tails) -> Groups {
  proved require @is_for(app, facts)
  claim are_grouped(app, facts, result)
  claim has_links(@registrations, ends, result)

  var found = List<Link>()
  for id, _ in ends {
    invariant every link in found { link.is_real(app, facts, :callback) }
    invariant every done, group in @registrations {
      if ends.has(done) and not _rest.has(done) {
        every link in group { found.has(link) }
      }
    }

    if @registrations.get(id) is some(group) { found.extend(group) }
  }

  var groups = Groups()
  for done, link in found {
    invariant are_grouped(app, facts, groups)
    invariant every i in 0..done { has_link(groups, found[i]) }

    groups.get_or_insert(trigger_of(facts.edges.key_at(link.edge)), []).push(link)
  }

  groups
}

// Only the shortest paths are put together, since the others could be many and long.
fn Finder.best_path(
  self,
  app: App,
  facts: Facts,
  routine: RoutineId,
  ends: Tails,
  trigger: Trigger,
  registrations: [Link],
) -> CallPath {
  proved require @is_for(app, facts), tails.lead_to(app, facts, routine, ends)
  proved require every link in registrations { is_registration(app, facts, link, trigger) }
  claim goes_to(app, facts, routine, result) and sets_off(app, trigger, result)
  claim every link in registrations { is_no_longer(app, facts, ends, result, link) }

  least = registrations.map(link => @length_by(facts, ends, link)).min()
  shortest = registrations.filter(link => @length_by(facts, ends, link) == least)
  best = shortest.min_by(link => @path_by(app, facts, routine, ends, link).source_order(app))
    else panic("a trigger has a registration")

  @path_by(app, facts, routine, ends, best)
}

fn Finder.length_by(self, facts: Facts, ends: Tails, registration: Link) -> Int {
  caller = facts.frames.key_at(registration.caller)
  @heads.length_to(caller) + 1 + ends[registration.callee].length
}

// The best path that has this as its last registration.
fn Finder.path_by(
  self,
  app: App,
  facts: Facts,
  routine: RoutineId,
  ends: Tails,
  registration: Link,
) -> CallPath {
  proved require @is_for(app, facts), tails.lead_to(app, facts, routine, ends)
  proved require registration.is_real(app, facts, :callback)
  claim goes_to(app, facts, routine, result)
    and result.edges.size == @length_by(facts, ends, registration)
  claim every trigger: Trigger {
    if is_registration(app, facts, registration, trigger) { sets_off(app, trigger, result) }
  }

  edge = facts.edges.key_at(registration.edge)
  var head = @heads.path_to(app, facts, edge.caller)
  head.edges.push(edge)
  tails.finish(app, facts, routine, ends, head)
}
