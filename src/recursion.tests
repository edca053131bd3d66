import ./app { App }
import ./lowering { lower_text, names_of }
import ./solver

// The routines of all the recursions that `find` gives for these edges.
pub fn routines_found(app: App, edges: Set<Edge>) -> Set<RoutineId> {
  Set.of(find(edges, RoutineGraph(app, edges)).flat_map(routines => copy routines))
}

// The names of the recursive routines, in an app that has this code and a `main` with this body.
fn recursive(code: Str, body: Str) -> Text {
  app = lower_text("{code} entry fn main() \{ {body} }")
  names_of(app, routines_found(app, solver.solve(app).edges)).keys().sorted().join(" ")
}

test "code is recursive if its calls lead back to it" {
  code = `
    fn leaf() {}
    fn itself() { itself(); leaf(); }
    fn ping(x) { x.pong(); }
    class A { fn pong() { new B(this); } }
    class B { fn init(a) { ping(a); leaf(); } }
    `
  expect recursive(code, "itself();") == "itself"
  expect recursive(code, "ping(new A());") == "A.pong B.init ping"
  expect recursive(code, "ping(null); leaf(); leaf();") == ""
}

test "methods that only share a name aren't recursive" {
  code = `
    class Outer { fn add(x) { new Inner().add(x); } }
    class Inner { fn add(x) { x.add(null); } }
    `
  expect recursive(code, "new Outer().add(null);") == ""
}

test "code that leads back to itself by way of a registration is recursive" {
  code = `
    interface Click { fn on_click(); }
    class Back { fn on_click() { show(); } }
    class Quit { fn on_click() {} }
    fn show() { register new Back() as Click; register new Quit() as Click; }
    `
  expect recursive(code, "show();") == "Back.on_click show"
}
