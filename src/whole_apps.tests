// Compares the analysis of generated apps with what those apps can really do.
import ./app { App }
import ./facts { Edge, Facts }
import ./forgetting { Patience }
import ./generators/drawn_files
import ./generators/layered_apps
import ./generators/random_apps
import ./generators/ring_apps
import ./lowering
import ./models/interpreter { ObservedCall }
import ./models/plain_analysis
import ./parser { parse_text }
import ./review
import ./solver { solve_impatiently }
import ./source { Position }
import ./triggers { Trigger }
import ./use_list

fn as_observed(app: App, edge: Edge) -> ObservedCall {
  ObservedCall {
    at: app.calls[edge.call].at,
    target: app.routines[edge.callee.routine].at,
    receiver: edge.receiver.map(id => app.allocations[id].at),
  }
}

test "every call and feature of a real run is found" (seed: u64) {
  program = parse_text(random_apps.write(seed))
  app = lowering.lower(program)
  facts = solver.solve(app, Patience { chains: each(0, Patience {}.chains), first_look: 10_000 })

  observed = interpreter.run(program, seed)

  found = Set.of(facts.edges.map(edge => as_observed(app, edge)))
  expect observed.calls.difference(found).keys() == []
  for (feature, finding) in review.review(app, facts) {
    if observed.features.has(feature) { expect finding is :undeclared(_, _) }
  }
}

fn trigger_as_observed(app: App, trigger: Trigger) -> ObservedCall {
  match trigger {
    :entry(id) => ObservedCall {
      at: app.routines[id].at,
      target: app.routines[id].at,
      receiver: none,
    }
    :registration(call, method, receiver) => ObservedCall {
      at: app.calls[call].at,
      target: app.routines[method].at,
      receiver: app.allocations[receiver].at,
    }
  }
}

test "every use of a real run is listed, with its trigger and the files on its way" (seed: u64) {
  text = each(
    random_apps.write(seed),
    layered_apps.write_with_knot(seed),
    ring_apps.write(seed, most_stages: 6),
  )
  program = parser.parse(drawn_files.write(text, seed))
  app = lowering.lower(program)
  facts = if seed % 4 == 0 { solver.solve(app) } else { solve_impatiently(app) }

  listings = use_list.list(app, facts)

  for use, files in interpreter.run(program, seed).uses {
    [listing] = listings.filter(listing => listing.use.at == use.at) else panic("it's listed once")
    expect listing.status is :reached(ways)
      and ways.files.has_all(files)
      and ways.paths.any((trigger, _) => trigger_as_observed(app, trigger) == use.trigger)
  }
}

// Each routine's named locals, with each `new` whose objects they may hold.
fn named_holdings(app: App, facts: Facts) -> Set<(Position, Text, Position)> {
  var found = Set<(Position, Text, Position)>()
  for frame in facts.frames {
    routine = app.routines[frame.routine]
    for binding in routine.bindings {
      for object in facts.objects_in(:local(frame, binding.variable)) {
        found.add((routine.at, binding.name, app.allocations[object.allocation].at))
      }
    }
  }

  found
}

test "the analysis finds just what a plain one finds from the source" (seed: u64) {
  set_time_limit(480s)  // The plain analysis is slow on a few of these.
  text = each(random_apps.write(seed), layered_apps.write_with_knot(seed))
  program = parse_text(text)
  app = lowering.lower(program)
  facts = solve_impatiently(app)
  routines = Set.of(facts.forgetful.routines.map(id => app.routines[id].at))
  blurred = Set.of(facts.forgetful.blurred.map(id => app.routines[id].at))
  plain = plain_analysis.analyze(program, routines, blurred)

  expect facts.frames.size == plain.frames.size and facts.edges.size == plain.calls.size
  expect Set.of(facts.edges.map(edge => as_observed(app, edge)))
    == Set.of(plain.calls.map(call => ObservedCall {
      at: call.at,
      target: call.callee.routine.at,
      receiver: call.receiver?.made_at,
    }))

  var held = Set<(Position, Text, Position)>()
  for (routine, name), objects in plain.locals {
    for object in objects { held.add((routine.at, name, object.made_at)) }
  }

  expect named_holdings(app, facts) == held
}
