fn parse_text(text: Str) -> Program { parse([File { name: "app", text }]) }

fn body_of(statements: Str) -> List<Statement> {
  parse_text("fn f() \{ {statements} }").functions[0].body
}

// Returns the mistake as "COLUMN: message".
fn mistake(text: Str) -> Text {
  _ = parse_text(text) catch e { return "{e.at.column}: {e.message}" }
  "no mistake"
}

test "the items of several files are gathered into one program" {
  program = parse([
    File { name: "a", text: "declare camera, location; global g, h; entry fn main() \{}" },
    File { name: "b", text: "interface I \{ fn m(x, y); } fn helper(x) \{}" },
    File { name: "c", text: "class C implements I, J \{ field a, new; fn register() \{} }" },
  ])
  expect program.declarations.map(declared => declared.feature) == [:camera, :location]
  expect program.globals.map(name => name.text) == ["g", "h"]
  expect program.functions.map(function => function.is_entry) == [true, false]
  expect program.interfaces[0].methods[0].parameters.size == 2

  class = program.classes[0]
  expect class.name == Name { text: "C", at: Position { file: 2, line: 1, column: 7 } }
  expect class.interfaces.size == 2 and class.fields.size == 2 and class.methods.size == 1
}

test "each kind of statement is recognized" {
  expect body_of(`var x = "a"; x = 1; x.f = null; f(x); use camera; register x as I; return;`) is [
    :define(_, _),
    :assign(_, _),
    :assign_field(_, _, _),
    :evaluate(_),
    :use_feature(:camera, _),
    :register(_, _, _),
    :return_value(_),
  ]
  expect body_of("while x \{ f(); }") is [:repeat(branch)] and branch.body.size == 1
  expect body_of("if a \{} else if b \{} else \{ f(); }") is [:choose(branches, otherwise)]
    and branches.size == 2
    and otherwise.size == 1
}

test "an assignment to a field splits off the last member of the chain" {
  expect body_of("new C(a, b).first().second.third = this;") is [:assign_field(object, field, _)]
    and object.start is :new(_, [_, _])
    and object.members is [:call(_, _), :field(_)]
    and field.text == "third"
}

test mistake {
  "declare camra;"            => "9: expected a feature (camera, contacts, location), but found `camra`"
  "fn f() \{ use 1; }"        => "14: expected a feature (camera, contacts, location), but found a number or a string"
  "use camera;"               => "1: expected `declare`, `global`, `interface`, `class`, `entry` or `fn`, but found `use`"
  "fn f() \{ f() }"           => "14: expected `;`, but found `}`"
  "fn f() \{"                 => "9: expected an expression, but found the end of the file"
  "fn f(new) \{}"             => "6: expected a name, but found `new`"
  "fn f() \{ x.m() = y; }"    => "10: only a variable or a field can be assigned to"
  "fn f() \{ this = y; }"     => "10: only a variable or a field can be assigned to"
  "class C \{ var x; }"       => "11: expected `field`, `fn` or `}`, but found `var`"
  "interface I \{ field x; }" => "15: expected `fn` or `}`, but found `field`"
}

test "nesting is limited, but the length of a chain isn't" {
  expect body_of("{"f(".repeat(500)}{")".repeat(500)};").size == 1
  expect mistake("fn f() \{ {"f(".repeat(501)}").ends_with("this nests over 500 levels deep")
  expect mistake("fn f() \{ {"if x \{".repeat(500)}").ends_with("this nests over 500 levels deep")
  expect body_of("x{".f".repeat(2000)}; if x \{} {"else if x \{} ".repeat(2000)}").size == 2
}
