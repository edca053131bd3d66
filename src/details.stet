// Lists what the analysis found in each routine that runs, with all its contexts taken together.
import ./app { AllocationId, App, GlobalId, RoutineId }
import ./facts { Edge, Facts, Slot }
import ./report
import ./source { File }

// The `new`s whose objects each named variable may hold.
type Holdings = Map<Text, Set<AllocationId>>

pub fn describe(app: App, files: [File], facts: Facts) -> Text {
  var globals = Holdings()
  for global: GlobalId, name in app.global_names {
    note(edit globals, name, facts, :global(global))
  }

  var out = ""
  if not globals.is_empty() { out.add("globals\n{describe_holdings(app, files, globals)}") }

  frames = facts.frames.keys().group_by(frame => frame.routine)
  edges = facts.edges.keys().group_by(edge => edge.caller.routine)
  for id: RoutineId, routine in app.routines {
    var locals = Holdings()
    for frame in frames.get(id) else continue {
      for binding in routine.bindings {
        note(edit locals, binding.name, facts, :local(frame, binding.variable))
      }
    }

    out.add("{routine.name} at {routine.at.describe(files)}\n")
    out.add(describe_holdings(app, files, locals))
    if edges.get(id) is some(calls) { out.add(describe_calls(app, files, calls)) }
  }

  out + "\n"
}

fn note(edit holdings: Holdings, name: Str, facts: Facts, slot: Slot) {
  objects = facts.objects_in(slot)
  if objects.is_empty() { return }

  edit allocations = holdings.get_or_insert(name, Set())
  for object in objects { allocations.add(object.allocation) }
}

fn describe_holdings(app: App, files: [File], holdings: Holdings) -> Text {
  var out = ""
  for name in holdings.keys().sorted() {
    for allocation in holdings[name].keys().sorted_by(id => app.allocations[id].at) {
      out.add("  {name} may hold {report.describe_allocation(app, files, allocation)}\n")
    }
  }

  out
}

fn describe_calls(app: App, files: [File], edges: [Edge]) -> Text {
  in_order = edges.sorted_by(edge => edge.source_order(app))
  Set.of(in_order.map(edge => "  {report.describe_edge(app, files, edge)}\n")).keys().join("")
}
