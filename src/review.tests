import ./lowering { lower_text }
import ./solver

// Describes the findings for camera, contacts and location, in that order.
fn findings(text: Str) -> Text {
  app = lower_text(text)
  review(app, solver.solve(app)).map(((_, finding)) => describe(app, finding)).join(", ")
}

fn describe(app: App, finding: Finding) -> Text {
  match finding {
    :undeclared(path, at) => {
      frames = [path.entry] + path.edges.map(edge => edge.callee)
      "{frames.map(frame => app.routines[frame.routine].name).join(">")}:{at.column}"
    }
    :unreached(at) => "unreached:{at.column}"
    :declared_and_reached => "ok"
    :absent => "-"
  }
}

test "each feature is judged by itself" {
  expect findings("entry fn main() \{}") == "-, -, -"
  expect findings("declare camera, contacts; entry fn main() \{ use camera; use location; }")
    == "ok, unreached:17, main:57"
  expect findings("declare camera, camera; fn dead() \{ use camera; use contacts; }")
    == "unreached:9, -, -"
}

test "the path is a shortest one, from any entry point" {
  helpers = "fn snap() \{ use camera; } fn near() \{ snap(); } fn far() \{ far(); near(); }"
  expect findings("{helpers} entry fn a() \{ far(); }") == "a>far>near>snap:13, -, -"
  expect findings("{helpers} entry fn a() \{ far(); near(); far(); }") == "a>near>snap:13, -, -"
  expect findings("{helpers} entry fn a() \{ near(); } entry fn b() \{ snap(); }")
    == "b>snap:13, -, -"
}

test "of two paths that are equally short, the one that's called first is shown" {
  helpers = "fn x() \{ use camera; } fn y() \{ use camera; }"
  expect findings("{helpers} entry fn a() \{ x(); y(); }") == "a>x:10, -, -"
  expect findings("{helpers} entry fn a() \{ y(); x(); }") == "a>y:33, -, -"
}

test "the path goes through the caller that supplies the receiver" {
  app = `
    class Spy { fn run() { use location; } }
    class Plain { fn run() {} }
    fn perform(task) { task.run(); }
    fn detour() { perform(new Spy()); }
    entry fn main() { perform(new Plain()); detour(); }
    `
  expect findings(app) == "-, -, main>detour>perform>Spy.run:24"
}

test "the earliest call is shown, whichever of a factory's objects leads to it" {
  code = `
    class Early { fn run() { use camera; } }
    class Later { fn run() { use camera; } }
    class Pair { field a, b; fn run() { this.a.run(); this.b.run(); } }
    class Ui { fn pair(a, b) { var p = new Pair(); p.a = a; p.b = b; return p; } }
    global shown;
    `
  early = "shown = ui.pair(new Early(), null);"
  later = "shown = ui.pair(null, new Later());"
  pairs = each("{early} {later}", "{later} {early}")
  expect findings("{code} entry fn main() \{ var ui = new Ui(); {pairs} shown.run(); }")
    == "main>Pair.run>Early.run:26, -, -"
}
