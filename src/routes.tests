// Sends a callback for each feature along a generated route, through code that they all share. The
// right findings are known from how each route ends, so these catch false alarms too.
import ./feature { Feature }
import ./lowering { lower_text }
import ./review
import ./solver

const shared_code = `
  interface Task { fn run(); }
  class Box {
    field item, other;
    fn set(item) { this.item = item; }
    fn get() { return this.item; }
    fn second(first, second) { return second; }
  }
  class Relay implements Task {
    field next;
    fn init(next) { this.next = next; }
    fn run() { this.next.run(); }
  }
  fn pass(x) { return x; }
  fn boxed(x) { var box = new Box(); box.set(x); return box; }
  fn perform(task) { task.run(); }
  fn schedule(task) { register task as Task; }
  fn never_called() { parked.run(); }
  global parked;
  `

// Each of these leaves the callback, or something that calls it, in x.
table Hop | code: Str {
  helper  | `x = pass(x);`
  method  | `x = tools.second(previous, x);`
  field   | `box = new Box(); box.item = x; box.other = previous; x = box.item;`
  factory | `x = boxed(x).get();`
  relay   | `x = new Relay(x);`
  branch  | `if x { box = x; } else { box = null; } x = box;`
  delay   | `box = null; var late = null; while x { late = box; box = x; } x = late;`
}

table Ending  | code: Str               | is_run: Bool {
  called      | `x.run();`              | true
  performed   | `perform(x);`           | true
  registered  | `schedule(x);`          | true
  dropped     | `pass(x);`              | false
  parked      | `parked = x;`           | false
  still_boxed | `schedule(boxed(x));`   | false
  replaced    | `x = null; perform(x);` | false
}

type Hops = List<Hop> where it.size <= 8
data Route { hops: Hops, ending: Ending, is_declared: Bool }

// `previous` is the callback of the route before, which travels alongside and is never called.
fn write_app(routes: [Route; 3]) -> Text {
  var items = copy shared_code
  var main = "var tools = new Box(); var box = null; var x = null; var previous = null;\n"
  for index, route in routes {
    name = Feature.all[index].name
    if route.is_declared { items.add("declare {name};\n") }
    items.add("class Uses_{name} implements Task \{ fn run() \{ use {name}; } }\n")

    main.add("var {name} = new Uses_{name}(); x = {name};\n")
    for hop in route.hops { main.add("if x \{ {hop.code} } else \{ return; }\n") }
    main.add("{route.ending.code} previous = {name};\n")
  }

  "{items}entry fn main() \{ {main} }"
}

fn Route.relays(self) -> Int { @hops.count(hop => hop is :relay) }

// Only relays are recursive. If they're costly, all those that are called share one use, so a path
// needs just one of them. A registered relay keeps its own use, which adds a second if there's no
// other way in.
fn relays_on_path(route: Route, routes: [Route], is_costly: Bool) -> Int {
  if not is_costly { return route.relays() }

  is_called = routes.any(other => other.relays() > 0 and other.ending is :called | :performed)
  min(route.relays(), if is_called { 1 } else { 2 })
}

fn expect_findings(routes: [Route; 3]) {
  app = lower_text(write_app(routes))
  facts = solver.solve(app)
  is_costly = not facts.forgetful.costly.is_empty()
  for index, (feature, finding) in review.review(app, facts) {
    match (routes[index].ending.is_run, routes[index].is_declared) {
      (true, true) => expect finding is :declared_and_reached
      (false, true) => expect finding is :unreached(_)
      (false, false) => expect finding is :absent
      (true, false) => {
        expect finding is :undeclared(path, _)
          and app.routines[path.end().routine].name == "Uses_{feature.name}.run"
          and path.edges.count(edge => app.routines[edge.callee.routine].name == "Relay.run")
            == relays_on_path(routes[index], routes, is_costly)
      }
    }
  }
}

test "a feature is reached exactly when its callback is run" (routes: [Route; 3]) {
  expect_findings(routes)
}

test "that holds with enough relays to be costly, and with fewer" {
  hops = List.filled(each(1, 3, 5, 8), Hop.relay)
  route = Route { hops, ending: each(Ending.all), is_declared: false }
  expect_findings([route, route, Route { ..route, ending: each(Ending.all) }])
}
