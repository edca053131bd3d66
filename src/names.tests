import ./parser { parse_text }
import ./source { Position }

fn names_of(text: Str) -> Names { Names(parse_text(text)) }

fn named(text: Str) -> Name { Name { text, at: Position { file: 0, line: 1, column: 1 } } }

// Returns the mistake as "COLUMN: message".
fn mistake(text: Str) -> Text {
  _ = names_of(text) catch e { return "{e.at.column}: {e.message}" }
  "no mistake"
}

test mistake {
  "global a, a;"                                      => "11: `a` is already defined"
  "fn f() \{} entry fn f() \{}"                       => "20: `f` is already defined"
  "interface A \{} class A \{}"                       => "22: `A` is already defined"
  "class A \{ field f; field f; }"                    => "26: `f` is already defined"
  "class A \{ fn m() \{} fn m(x) \{} }"               => "24: `m` is already defined"
  "class A implements I \{}"                          => "20: there's no interface named `I`"
  "class A implements I \{} interface I \{ fn m(); }" => "20: `A` needs a method `m()` for this interface"
  "class A implements I \{ fn m() \{} } interface I \{ fn m(x, y); }" => "20: `A` needs a method `m(x, y)` for this interface"
  "class A implements I \{ field m; fn m(a) \{} } interface I \{ fn m(x); } fn m() \{}" => "no mistake"
}

test "a name is found only with the right number of arguments" {
  names = names_of(
    "fn f() \{} fn g(x) \{} class A \{ fn m() \{} } class B \{ fn init(x) \{} fn m(x) \{} }"
  )
  expect Int(names.function(named("g"), 1)) == 1
  expect names.function(named("g"), 2) fails Mistake {
    message: "`g` takes 1 argument, but is given 2",
    ..,
  }

  expect names.function(named("m"), 0) fails Mistake {
    message: "there's no function named `m`",
    ..,
  }

  expect Int(names.class(named("A"), 0)) == 0 and Int(names.class(named("B"), 1)) == 1
  expect names.class(named("A"), 1) fails Mistake {
    message: "`A` takes 0 arguments, but is given 1",
    ..,
  }

  expect names.class(named("C"), 0) fails Mistake { message: "there's no class named `C`", .. }

  expect names.method(named("m"), 0) == names.method(named("m"), 1)
  expect names.method(named("m"), 2) fails Mistake {
    message: "no method named `m` takes 2 arguments",
    ..,
  }

  expect names.method(named("f"), 0) fails Mistake { message: "there's no method named `f`", .. }
}

test "fields and globals have names of their own" {
  names = names_of("global g; class A \{ field a, b; } class B \{ field b; }")
  expect Int(names.field(named("b"))) == 1
  expect names.field(named("g")) fails Mistake { message: "there's no field named `g`", .. }
  expect names.global("g") is not none and names.global("a") is none
}
