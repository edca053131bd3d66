// Lists every `use` in an app, and whether it's reached.
import ./app { App, ClassId, RoutineId, Use }
import ./call_path { CallPath }
import ./facts { Facts }
import ./files_on_way
import ./triggers { Finder, Trigger }

pub data Listing { use: Use, routine: RoutineId, status: Status }

pub type Status = reached(Frozen<Ways>) | unreached(Reason)

// How a routine is reached, which is the same for all its uses.
pub data Ways { files: Set<Size>, paths: Map<Trigger, CallPath> }

pub type Reason = after_return | function_not_called | class_not_made(ClassId) | method_not_called

// The list is by feature, and then in source order.
pub fn list(app: App, facts: Facts) -> List<Listing> {
  running = Set.of(facts.frames.map(frame => frame.routine))
  files = files_on_way.find(app, facts)
  finder = Finder(app, facts)
  made = Set.of(facts.objects.map(object => app.allocations[object.allocation].class))
  classes = classes_by_method(app)

  var listings = List<Listing>()
  for id: RoutineId, routine in app.routines {
    for use in routine.uses_after_return {
      listings.push(Listing { use, routine: id, status: :unreached(:after_return) })
    }

    if routine.uses.is_empty() { continue }

    status: Status = if running.has(id) {
      :reached(Frozen.of(Ways { files: files[id], paths: finder.find(app, facts, id) }))
    } else {
      :unreached(why_not_run(classes.get(id), made))
    }

    for use in routine.uses { listings.push(Listing { use, routine: id, status }) }
  }

  listings.sort_by(listing => (Int(listing.use.feature), listing.use.at))
  listings
}

// A function has no class.
fn why_not_run(class: ClassId?, made: Set<ClassId>) -> Reason {
  id = class else return :function_not_called
  if made.has(id) { :method_not_called } else { :class_not_made(id) }
}

fn classes_by_method(app: App) -> Map<RoutineId, ClassId> {
  var classes = Map<RoutineId, ClassId>()
  for id: ClassId, class in app.classes {
    for _, method in class.methods { classes[method] = id }
  }

  classes
}
