// Compares the analysis of generated apps with what those apps can really do.
import ./app { AllocationId, App, VariableId }
import ./facts { Edge, Facts }
import ./interpreter { ObservedCall }
import ./layered_apps
import ./lowering
import ./model
import ./parser
import ./random_apps
import ./recursion
import ./review
import ./solver
import ./source { File }

fn as_observed(app: App, edge: Edge) -> ObservedCall {
  ObservedCall {
    at: app.calls[edge.call].at,
    target: app.routines[edge.callee.routine].at,
    receiver: if edge.callee.context is :method(_, object) {
      app.allocations[object.allocation].at
    } else {
      none
    },
  }
}

test "every call and feature of a real run is found" (seed: u64) {
  program = parser.parse([File { name: "app", text: random_apps.write(seed) }])
  app = lowering.lower(program)
  facts = solver.solve(app, spare_steps: each(0, 10_000))
  observed = interpreter.run(program, seed)

  found = Set.of(facts.edges.map(edge => as_observed(app, edge)))
  expect observed.calls.difference(found).keys() == []
  for (feature, finding) in review.review(app, facts) {
    if observed.features.has(feature) { expect finding is :undeclared(_, _) }
  }
}

fn holdings(facts: Facts) -> Set<(VariableId, AllocationId)> {
  var found = Set<(VariableId, AllocationId)>()
  for slot in facts.slots {
    :local(_, variable) = slot else continue
    for object in facts.objects_in(slot) { found.add((variable, object.allocation)) }
  }

  found
}

test "uses and objects that differ in their three nearest calls aren't mixed up" (seed: u64) {
  app = lowering.lower(parser.parse([File { name: "app", text: layered_apps.write(seed) }]))
  expect holdings(solver.solve(app)).difference(model.holdings(app, :nearest_calls)).keys() == []
}

test "uses and objects that have different owners aren't mixed up" (seed: u64) {
  app = lowering.lower(parser.parse([File { name: "app", text: layered_apps.write(seed) }]))
  expect holdings(solver.solve(app)).difference(model.holdings(app, :owners)).keys() == []
}

test "an app with no recursion forgets no trail, however many steps it takes" (seed: u64) {
  app = lowering.lower(parser.parse([File { name: "app", text: layered_apps.write(seed) }]))
  facts = solver.solve(app, spare_steps: 0)
  expect facts.forgetful.is_empty() and recursion.find(app, facts.edges).is_empty()
}
