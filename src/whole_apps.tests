// Compares the analysis of generated apps with what those apps can really do.
import ./app { App }
import ./facts { Edge }
import ./interpreter { ObservedCall }
import ./lowering
import ./parser
import ./random_apps
import ./review
import ./solver
import ./source { File }

fn as_observed(app: App, edge: Edge) -> ObservedCall {
  ObservedCall {
    at: app.calls[edge.call].at,
    target: app.routines[edge.callee.routine].at,
    receiver: if edge.callee.context is :method(_, object) {
      app.allocations[object.allocation].at
    } else {
      none
    },
  }
}

test "every call and feature of a real run is found" (seed: u64) {
  program = parser.parse([File { name: "app", text: random_apps.write(seed) }])
  app = lowering.lower(program)
  facts = solver.solve(app)
  observed = interpreter.run(program, seed)

  found = Set.of(facts.edges.map(edge => as_observed(app, edge)))
  expect observed.calls.difference(found).keys() == []
  for (feature, finding) in review.review(app, facts) {
    if observed.features.has(feature) { expect finding is :undeclared(_, _) }
  }
}
