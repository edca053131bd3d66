// Lists every `use` in an app, with how it's reached or why it isn't.
import ./app { App, ClassId, RoutineId, Use }
import ./call_path { CallPath, is_call_path }
import ./facts { Facts, Frame }
import ./feature { Feature }
import ./files_on_way { goes_through }
import ./review { uses_in }
import ./triggers { Finder, Paths, Trigger, goes_to, sets_off }

pub data Listing { use: Use, routine: RoutineId, status: Status }

pub type Status = reached(Frozen<Ways>) | unreached(Reason)

// How a routine is reached, which is the same for all its uses.
pub data Ways { files: Set<Size>, paths: Paths }

pub type Reason = after_return | function_not_called | class_not_made(ClassId) | method_not_called

// Whether a use is listed as reached, with the trigger of this path to it and each file on its way.
spec fn shows(app: App, listing: Listing, use: Use, path: CallPath) -> Bool {
  listing.use == use
    and listing.routine == path.end().routine
    and listing.status is :reached(ways)
    and has_way(app, ways.value, path)
}

spec fn has_way(app: App, ways: Ways, path: CallPath) -> Bool {
  (every trigger: Trigger {
    if sets_off(app, trigger, path) { ways.paths.has(trigger) }
  })
    and every file: Size {
      if goes_through(app, path, file) { ways.files.has(file) }
    }
}

// Whether each path leads from its trigger to the routine, by calls that the analysis found, and no
// other that does so is shorter.
spec fn are_shortest(app: App, facts: Facts, routine: RoutineId, paths: Paths) -> Bool {
  triggers.are_paths(app, facts, routine, paths) and every trigger, path in paths {
    every other: CallPath {
      if goes_to(app, facts, routine, other) and sets_off(app, trigger, other) {
        path.edges.size <= other.edges.size
      }
    }
  }
}

// Whether a listing that says a use is reached is right, and so are its paths.
spec fn is_justified(app: App, facts: Facts, listing: Listing) -> Bool {
  :reached(ways) = listing.status else return true
  are_shortest(app, facts, listing.routine, ways.paths) and any frame in facts.frames {
    frame.routine == listing.routine and uses_in(app, frame).has(listing.use)
  }
}

// The list is by feature, and then in source order.
pub fn list(app: App, facts: Facts) -> List<Listing> {
  claim every listing in result { is_justified(app, facts, listing) }

  // It hides nothing.
  claim every path: CallPath {
    if is_call_path(app, facts, path) {
      every use in uses_in(app, path.end()) {
        any listing in result { shows(app, listing, use, path) }
      }
    }
  }

  // It agrees with the report.
  claim every feature: Feature {
    review.is_reached(app, facts, feature) == any listing in result {
      listing.use.feature == feature and listing.status is :reached(_)
    }
  }

  statuses = routine_statuses(app, facts)
  var listings = List<Listing>()
  for id, status in statuses {
    invariant every done, its_status in statuses {
      _rest.has(done) or has_uses(app, listings, done, its_status)
    }

    listings.append(app.routines[id].uses.map(use => Listing { use, routine: id, status }))
  }

  for id: RoutineId, routine in app.routines {
    for use in routine.uses_after_return {
      listings.push(Listing { use, routine: id, status: :unreached(:after_return) })
    }
  }

  listings.sort_by(listing => (Int(listing.use.feature), listing.use.at))
  listings
}

spec fn has_uses(app: App, listings: [Listing], id: RoutineId, status: Status) -> Bool {
  app.routines.get(Int(id)) is some(routine) and every use in routine.uses {
    any listing in listings {
      listing.use == use and listing.routine == id and identical(listing.status, status)
    }
  }
}

// Whether this is the status of the uses that a run of a routine can come to.
spec fn is_status(app: App, facts: Facts, routine: RoutineId, status: Status) -> Bool {
  (status is :reached(_)) == (any frame in facts.frames { frame.routine == routine })
    and if status is :reached(ways) { are_ways(app, facts, routine, ways.value) }
}

spec fn are_ways(app: App, facts: Facts, routine: RoutineId, ways: Ways) -> Bool {
  are_shortest(app, facts, routine, ways.paths) and every path: CallPath {
    if goes_to(app, facts, routine, path) { has_way(app, ways, path) }
  }
}

// The status of each routine's `uses`, if it has any.
fn routine_statuses(app: App, facts: Facts) -> Map<RoutineId, Status> {
  claim every id, status in result { is_status(app, facts, id, status) }
  claim every frame: Frame { uses_in(app, frame).size == 0 or result.has(frame.routine) }
  claim every path: CallPath {
    if is_call_path(app, facts, path) { facts.frames.has(path.end()) }
  }

  running = facts.frames_by_routine()
  files = files_on_way.find(app, facts, running)
  finder = Finder(app, facts)
  made = Set.of(facts.objects.map(object => app.allocations[object.allocation].class))
  classes = classes_by_method(app)
  prove every path: CallPath {
    if is_call_path(app, facts, path) { facts.frames.has(path.end()) }
  } by {
    triggers.end_runs(app, facts, finder, path)
  }

  var statuses = Map<RoutineId, Status>()
  for id: RoutineId, routine in app.routines {
    invariant every done, status in statuses { is_status(app, facts, done, status) }
    invariant every frame: Frame {
      Int(frame.routine) >= Int(id) or uses_in(app, frame).size == 0 or statuses.has(frame.routine)
    }

    if routine.uses.is_empty() { continue }

    statuses[id] = if running.get(id) is some(frames) {
      :reached(Frozen.of(Ways { files: files[id], paths: finder.find(app, facts, id, frames) }))
    } else {
      :unreached(why_not_run(classes.get(id), made))
    }
  }

  statuses
}

// A function has no class.
fn why_not_run(class: ClassId?, made: Set<ClassId>) -> Reason {
  id = class else return :function_not_called
  if made.has(id) { :method_not_called } else { :class_not_made(id) }
}

fn classes_by_method(app: App) -> Map<RoutineId, ClassId> {
  var classes = Map<RoutineId, ClassId>()
  for id: ClassId, class in app.classes {
    for _, method in class.methods { classes[method] = id }
  }

  classes
}
