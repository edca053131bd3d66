import ./parser { parse_text }

pub fn lower_text(text: Str) -> App { lower(parse_text(text)) }

pub fn names_of(app: App, routines: Set<RoutineId>) -> Set<Text> {
  Set.of(routines.map(id => copy app.routines[id].name))
}

// Returns the mistake as "COLUMN: message".
fn mistake(text: Str) -> Text {
  _ = lower_text(text) catch e { return "{e.at.column}: {e.message}" }
  "no mistake"
}

// The features that are recorded for a function with this body.
fn uses(body: Str) -> Text {
  lower_text("fn f(x) \{ {body} }").routines[0].uses.map(use => use.feature.name).join(" ")
}

test "functions come before methods, wherever they're written" {
  app = lower_text("class A \{ fn m(x) \{} } fn f() \{ main(); } entry fn main() \{}")
  expect app.routines.map(routine => routine.name) == ["f", "main", "A.m"]
  expect app.entry_points == [RoutineId(1)]
  expect app.routines[0].steps == [:call(CallId(0), RoutineId(1))]
  expect app.classes[0].methods.values() == [RoutineId(2)]
}

test "registering a callback calls each method of the interface" {
  app = lower_text("interface I \{ fn a(); fn b(x); } fn f(x) \{ register x as I; }")
  expect app.variables[app.routines[0].parameters[0]].accesses
    == [:invoke(CallId(0), MethodId(0)), :invoke(CallId(1), MethodId(1))]
  expect app.calls.all(call => call.kind is :callback and call.arguments.is_empty())
}

test uses {
  "use camera; return; use location;"                               => "camera"
  "if x \{ return; use camera; } use location;"                     => "location"
  "if x \{ return; } else \{ return; } use location;"               => ""
  "if x \{ return; } else if x \{} else \{ return; } use location;" => "location"
  "while x \{ return; use camera; } use location;"                  => "location"
  "return; if x \{ use camera; } use location;"                     => ""
}

test mistake {
  "fn f() \{ x = null; }"                               => "10: there's no variable named `x`"
  "fn f() \{ var x = x; }"                              => "18: there's no variable named `x`"
  "fn f(c) \{ if c \{ var x = 1; } return x; }"         => "38: there's no variable named `x`"
  "fn f(c) \{ if c \{ var x = 1; x = 2; } var x = 3; }" => "no mistake"
  "fn f(x, x) \{}"                                      => "9: `x` is already defined"
  "fn f(x) \{ while x \{ var x = 1; } }"                => "25: `x` is already defined"
  "global g; fn f(g) \{}"                               => "16: `g` is already defined"
  "fn f() \{ return this; }"                            => "17: only a method has a `this`"
  "entry fn f(x) \{}"                                   => "12: an entry point takes no parameters"
  "fn f(x) \{ register x as I; }"                       => "25: there's no interface named `I`"
  "fn f(x) \{ return; x.run(); }"                       => "21: there's no method named `run`"
  "fn f(x) \{ x.size = 1; }"                            => "13: there's no field named `size`"
}
