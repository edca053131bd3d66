import ./lowering
import ./parser
import ./solver
import ./source { File }

// The names of the routines that forget.
fn forgetful(text: Str) -> Text {
  app = lowering.lower(parser.parse([File { name: "app", text }]))
  facts = solver.solve(app)
  facts.forgetful.routines.map(id => copy app.routines[id].name).sorted().join(" ")
}

test "recursive code forgets only if more than 128 chains of calls lead to it" {
  // Each call in main is followed by none, one or two of f's own, and f's own make one more chain.
  calls = "fn f() \{ f(); } entry fn main() \{ {"f();".repeat(42)} }"
  expect forgetful(calls) == ""
  expect forgetful("{calls} entry fn other() \{ f(); }") == "f"
  expect forgetful("{calls} fn dead() \{ f(); }") == ""

  // Here f's own calls make one chain, the call in g makes two, and each call of h makes one.
  through_g = "fn f() \{ f(); } fn g() \{ f(); } fn h() \{ g(); }"
  expect forgetful("{through_g} entry fn main() \{ {"h();".repeat(125)} }") == ""
  expect forgetful("{through_g} entry fn main() \{ {"h();".repeat(126)} }") == "f"

  // These have 1 + 4 + 16 + 64 and 1 + 5 + 25 + 125 chains. Over 128 lead to g too, but it isn't
  // recursive.
  expect forgetful("entry fn f() \{ {"f();".repeat(4)} }") == ""
  expect forgetful("entry fn f() \{ {"f(); g();".repeat(5)} } fn g() \{}") == "f"
}

test "a method's chains are counted for each `new` of its receivers" {
  class = "class T \{ fn show() \{ g.show(); } } global g;"
  expect forgetful("{class} entry fn main() \{ {"g = new T();".repeat(3)} g.show(); }") == ""
  expect forgetful("{class} entry fn main() \{ {"g = new T();".repeat(4)} g.show(); }") == "T.show"
}

// The ways for the case of a recursive function to get back to it.
table Detour | call: Str       | code: Str {
  straight   | "walk(x)"       | ""
  helper     | "rule#(x)"      | "fn rule#(x) \{ return walk(x); }"
  method     | "x.rule#(x)"    | "class Rule# \{ fn rule#(x) \{ return walk(x); } } entry fn use#() \{ rules = new Rule#(); }"
  nested     | "walk(walk(x))" | ""
}

type Cases = List<Detour> where it.size <= 6

test "a function that leads back to itself in many ways has one use" (more: Cases, first: Detour) {
  cases = List.filled(11, first) + more
  var text = "global rules; class Made \{} entry fn main() \{ walk(rules); }", body = ""
  for i, detour in cases {
    text.add(detour.code.replace("#", "{i}"))
    body.add("if x \{ return {detour.call.replace("#", "{i}")}; }")
  }

  text.add("fn walk(x) \{ {body} return new Made(); }")
  app = lowering.lower(parser.parse([File { name: "app", text }]))
  facts = solver.solve(app)

  expect facts.frames.count(frame => app.routines[frame.routine].name == "walk") == 1
}
