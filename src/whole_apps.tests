// Compares the analysis of generated apps with real runs of them, and with a plain analysis.
import server/scenarios { CommandResult, run_command, write_file }
import ./app { App }
import ./facts { Edge, Facts, Forgetful }
import ./forgetting { Patience }
import ./generators/drawn_files
import ./generators/layered_apps
import ./generators/random_apps
import ./generators/ring_apps
import ./generators/tied_path_apps
import ./lowering
import ./main { with_tool }
import ./models/interpreter { ObservedCall }
import ./models/plain_analysis
import ./models/plain_report
import ./parser { parse_text }
import ./review
import ./solver { solve_impatiently }
import ./source { File, Position }
import ./syntax { Program }
import ./triggers { Trigger }
import ./use_list

fn as_observed(app: App, edge: Edge) -> ObservedCall {
  ObservedCall {
    at: app.calls[edge.call].at,
    target: app.routines[edge.callee.routine].at,
    receiver: edge.receiver.map(id => app.allocations[id].at),
  }
}

test "every call and feature of a real run is found" (seed: u64) {
  program = parse_text(random_apps.write(seed))
  app = lowering.lower(program)
  facts = solver.solve(app, Patience { chains: each(0, Patience {}.chains), first_look: 10_000 })

  observed = interpreter.run(program, seed)

  found = Set.of(facts.edges.map(edge => as_observed(app, edge)))
  expect observed.calls.difference(found).keys() == []
  for (feature, finding) in review.review(app, facts) {
    if observed.features.has(feature) { expect finding is :undeclared(_, _) }
  }
}

fn trigger_as_observed(app: App, trigger: Trigger) -> ObservedCall {
  match trigger {
    :entry(id) => ObservedCall {
      at: app.routines[id].at,
      target: app.routines[id].at,
      receiver: none,
    }
    :registration(call, method, receiver) => ObservedCall {
      at: app.calls[call].at,
      target: app.routines[method].at,
      receiver: app.allocations[receiver].at,
    }
  }
}

test "every use of a real run is listed, with its trigger and the files on its way" (seed: u64) {
  text = each(
    random_apps.write(seed),
    layered_apps.write_with_knot(seed),
    ring_apps.write(seed, most_stages: 6),
  )
  program = parser.parse(drawn_files.write(text, seed))
  app = lowering.lower(program)
  facts = if seed % 4 == 0 { solver.solve(app) } else { solve_impatiently(app) }

  listings = use_list.list(app, facts)

  for use, files in interpreter.run(program, seed).uses {
    [listing] = listings.filter(listing => listing.use.at == use.at) else panic("it's listed once")
    expect listing.status is :reached(ways)
      and ways.files.has_all(files)
      and ways.paths.any((trigger, _) => trigger_as_observed(app, trigger) == use.trigger)
  }
}

// Each routine's named locals, with each `new` whose objects they may hold.
fn named_holdings(app: App, facts: Facts) -> Set<(Position, Text, Position)> {
  var found = Set<(Position, Text, Position)>()
  for frame in facts.frames {
    routine = app.routines[frame.routine]
    for binding in routine.bindings {
      for object in facts.objects_in(:local(frame, binding.variable)) {
        found.add((routine.at, binding.name, app.allocations[object.allocation].at))
      }
    }
  }

  found
}

// Of the real analysis, the plain one takes only which routines forget.
fn analyze_plainly(program: Program, app: App, forgetful: Forgetful) -> plain_analysis.Analysis {
  costly = Set.of(forgetful.costly.map(id => app.routines[id].at))
  blurred = Set.of(forgetful.blurred.map(id => app.routines[id].at))
  plain_analysis.analyze(program, costly, blurred)
}

test "the analysis finds just what a plain one finds from the source" (seed: u64) {
  set_time_limit(480s)  // The plain analysis is slow on a few of these.
  text = each(random_apps.write(seed), layered_apps.write_with_knot(seed))
  program = parse_text(text)
  app = lowering.lower(program)
  facts = solve_impatiently(app)
  plain = analyze_plainly(program, app, facts.forgetful)

  expect facts.frames.size == plain.frames.size and facts.edges.size == plain.calls.size
  expect Set.of(facts.edges.map(edge => as_observed(app, edge)))
    == Set.of(plain.calls.map(call => ObservedCall {
      at: call.at,
      target: call.callee.routine.at,
      receiver: call.receiver?.made_at,
    }))

  var held = Set<(Position, Text, Position)>()
  for (routine, name), objects in plain.locals {
    for object in objects { held.add((routine.at, name, object.made_at)) }
  }

  expect named_holdings(app, facts) == held
}

fn expect_plain_output(files: List<File>) {
  program = parser.parse(files)
  app = lowering.lower(program)
  analysis = analyze_plainly(program, app, solver.solve(app).forgetful)
  plain = plain_report.Review { program, files, analysis }

  exit_code: u8 = if plain.is_match() { 0 } else { 1 }
  names = files.map(file => copy file.name).join(" ")
  with_tool(() => {
    for file in files { write_file("./{file.name}", file.text) }
    expect run_command(names) == CommandResult { exit_code, stdout: plain.report() }
    expect run_command("--details {names}")
      == CommandResult { exit_code, stdout: plain.details() + plain.report() }
    expect run_command("--uses {names}")
      == CommandResult { exit_code, stdout: plain.use_list() + plain.report() }
  })
}

test "a layered app's paths, report and details are a plain analysis's" (seed: u64) with scenarios {
  set_time_limit(300s)  // The plain analysis is slow on a few of these.
  expect_plain_output(drawn_files.write(layered_apps.write(seed), seed))
}

test "a random app's paths, report and details are a plain analysis's" (seed: u64) with scenarios {
  set_time_limit(300s)  // The plain analysis is slow on a few of these.
  expect_plain_output(drawn_files.write(random_apps.write(seed, size: 2), seed))
}

test "a ring's paths, report and details are a plain analysis's" (seed: u64) with scenarios {
  set_time_limit(300s)  // The plain analysis is slow on a few of these.
  expect_plain_output(drawn_files.write(ring_apps.write(seed, most_stages: 6), seed))
}

test "of many equally short paths, the one shown is a plain search's" (seed: u64) with scenarios {
  expect_plain_output(drawn_files.write(tied_path_apps.write(seed), seed))
}

test "of a trigger's equally short paths, the one shown is a plain search's" (seed: u64)
    with scenarios {
  expect_plain_output(drawn_files.write(tied_path_apps.write_with_callbacks(seed), seed))
}
