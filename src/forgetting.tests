import ./lowering { lower_text, names_of }
import ./solver

// The names of the routines that forget.
fn forgetful(text: Str) -> Text {
  app = lower_text(text)
  facts = solver.solve(app)
  names_of(app, facts.forgetful.routines).keys().sorted().join(" ")
}

test "recursion is costly only if it has more than 1,000 chains" {
  // Three chains start with f's own call, and three with each call in main.
  calls = "fn f() \{ f(); } entry fn main() \{ {"f();".repeat(332)} }"
  expect forgetful(calls) == ""
  expect forgetful("{calls} entry fn other() \{ f(); }") == "f"
  expect forgetful("{calls} fn dead() \{ f(); }") == ""

  // These have 9 + 81 + 729 and 10 + 100 + 1,000 chains.
  expect forgetful("entry fn f() \{ {"f();".repeat(9)} }") == ""
  expect forgetful("entry fn f() \{ {"f();".repeat(10)} }") == "f"
}

test "the chains of the code that recursion leads to count, however far away it is" {
  // Twelve chains start before `far`, and each of its calls ends three.
  code = "entry fn f() \{ f(); a(); } fn a() \{ b(); } fn b() \{ far(); } fn leaf() \{}"
  expect forgetful("{code} fn far() \{ {"leaf();".repeat(329)} }") == ""
  expect forgetful("{code} fn far() \{ {"leaf();".repeat(330)} }") == "f"
}

test "other code's calls of a shared helper don't make recursion costly" {
  code = "entry fn f() \{ f(); log(); } fn log() \{ write(); } fn write() \{}"
  expect forgetful("{code} entry fn busy() \{ {"log();".repeat(2000)} }") == ""
}

test "a method call counts for each of its receivers, even if a factory makes them" {
  code = "class T \{ fn show() \{ g.show(); } } global g; fn make() \{ return new T(); }"
  made = each("g = new T();", "g = make();")

  // With n receivers, each call starts n + n * n + n * n * n chains.
  expect forgetful("{code} entry fn main() \{ {made.repeat(7)} g.show(); }") == ""
  expect forgetful("{code} entry fn main() \{ {made.repeat(8)} g.show(); }") == "T.show"
}

test "a `new` ends a chain for each object that it stands for" {
  // These `new`s stand for 40 and 85 objects, and end 13 and 21 chains of calls.
  expect forgetful("class A \{} entry fn f() \{ {"f();".repeat(3)} new A(); }") == ""
  expect forgetful("class A \{} entry fn f() \{ {"f();".repeat(4)} new A(); }") == "f"
}

// The ways for the case of a recursive function to get back to it.
table Detour | call: Str       | code: Str {
  straight   | "walk(x)"       | ""
  helper     | "rule#(x)"      | "fn rule#(x) \{ return walk(x); }"
  method     | "x.rule#(x)"    | "class Rule# \{ fn rule#(x) \{ return walk(x); } } entry fn use#() \{ rules = new Rule#(); }"
  nested     | "walk(walk(x))" | ""
}

type Cases = List<Detour> where it.size <= 6

test "a function that leads back to itself in many ways has one use" (more: Cases, first: Detour) {
  cases = List.filled(11, first) + more
  var text = "global rules; class Made \{} entry fn main() \{ walk(rules); }", body = ""
  for i, detour in cases {
    text.add(detour.code.replace("#", "{i}"))
    body.add("if x \{ return {detour.call.replace("#", "{i}")}; }")
  }

  text.add("fn walk(x) \{ {body} return new Made(); }")
  app = lower_text(text)
  facts = solver.solve(app)

  expect facts.frames.count(frame => app.routines[frame.routine].name == "walk") == 1
}
