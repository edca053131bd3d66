import ./generators/random_apps

pub fn parse_text(text: Str) -> Program { parse([File { name: "app", text }]) }

fn body_of(statements: Str) -> List<Statement> {
  parse_text("fn f() \{ {statements} }").functions[0].body
}

// Returns the mistake as "COLUMN: message".
fn mistake(text: Str) -> Text {
  _ = parse_text(text) catch e { return "{e.at.column}: {e.message}" }
  "no mistake"
}

test "the items of several files are gathered into one program" {
  program = parse([
    File { name: "a", text: "declare camera, location; global g, h; entry fn main() \{}" },
    File { name: "b", text: "interface I \{ fn m(x, y); } fn helper(x) \{}" },
    File { name: "c", text: "class C implements I, J \{ field a, new; fn register() \{} }" },
  ])
  expect program.declarations.map(declared => declared.feature) == [:camera, :location]
  expect program.globals.map(name => name.text) == ["g", "h"]
  expect program.functions.map(function => function.is_entry) == [true, false]
  expect program.interfaces[0].methods[0].parameters.size == 2

  class = program.classes[0]
  expect class.name == Name { text: "C", at: Position { file: 2, line: 1, column: 7 } }
  expect class.interfaces.size == 2 and class.fields.size == 2 and class.methods.size == 1
}

test "each kind of statement is recognized" {
  expect body_of(`var x = "a"; x = 1; x.f = null; f(x); use camera; register x as I; return;`) is [
    :define(_, _),
    :assign(_, _),
    :assign_field(_, _, _),
    :evaluate(_),
    :use_feature(:camera, _),
    :register(_, _, _),
    :return_value(_),
  ]
  expect body_of("while x \{ f(); }") is [:repeat(branch)] and branch.body.size == 1
  expect body_of("if a \{} else if b \{} else \{ f(); }") is [:choose(branches, otherwise)]
    and branches.size == 2
    and otherwise.size == 1
}

test "an assignment to a field splits off the last member of the chain" {
  expect body_of("new C(a, b).first().second.third = this;") is [:assign_field(object, field, _)]
    and object.start is :new(_, [_, _])
    and object.members is [:call(_, _), :field(_)]
    and field.text == "third"
}

test mistake {
  "declare camra;"            => "9: expected a feature (camera, contacts, location), but found `camra`"
  "fn f() \{ use 1; }"        => "14: expected a feature (camera, contacts, location), but found a number or a string"
  "use camera;"               => "1: expected `declare`, `global`, `interface`, `class`, `entry` or `fn`, but found `use`"
  "fn f() \{ f() }"           => "14: expected `;`, but found `}`"
  "fn f() \{"                 => "9: expected an expression, but found the end of the file"
  "fn f(new) \{}"             => "6: expected a name, but found `new`"
  "fn f() \{ x.m() = y; }"    => "10: only a variable or a field can be assigned to"
  "fn f() \{ this = y; }"     => "10: only a variable or a field can be assigned to"
  "class C \{ var x; }"       => "11: expected `field`, `fn` or `}`, but found `var`"
  "interface I \{ field x; }" => "15: expected `fn` or `}`, but found `field`"
}

test "nesting is limited, but the length of a chain isn't" {
  expect body_of("{"f(".repeat(500)}{")".repeat(500)};").size == 1
  expect mistake("fn f() \{ {"f(".repeat(501)}").ends_with("this nests over 500 levels deep")
  expect mistake("fn f() \{ {"if x \{".repeat(500)}").ends_with("this nests over 500 levels deep")
  expect body_of("x{".f".repeat(2000)}; if x \{} {"else if x \{} ".repeat(2000)}").size == 2
}

// The plain versions that check the rest of the analysis all rely on the parser, so this writes a
// program out again to show that nothing was lost. Each name is copied from its place in `lines`.
data Printer { lines: List<Text> }

fn Printer.name(self, name: Name) -> Text {
  found = @lines[name.at.line - 1][name.at.column - 1..].first_bytes(name.text.size)
  expect found == name.text
  found
}

fn Printer.names(self, names: [Name]) -> Text { names.map(name => @name(name)).join(",") }

fn Printer.program(self, program: Program) -> Text {
  var text = "global {@names(program.globals)};"
  for interface in program.interfaces {
    methods = interface.methods.map(method => "{@signature(method)};").join("")
    text.add("interface {@name(interface.name)} \{{methods}}")
  }

  for function in program.functions { text.add(@function(function)) }
  for class in program.classes {
    fields = if class.fields.is_empty() { "" } else { "field {@names(class.fields)};" }
    methods = class.methods.map(method => @function(method)).join("")
    text.add("class {@name(class.name)} \{{fields}{methods}}")
  }

  text
}

fn Printer.signature(self, signature: Signature) -> Text {
  "fn {@name(signature.name)}({@names(signature.parameters)})"
}

fn Printer.function(self, function: Function) -> Text {
  "{if function.is_entry { "entry " } else { "" }}{@signature(function.signature)}{@block(function.body)}"
}

fn Printer.block(self, statements: [Statement]) -> Text {
  "\{{statements.map(statement => @statement(statement)).join("")}}"
}

fn Printer.statement(self, statement: Statement) -> Text {
  match statement {
    :define(name, value) => "var {@name(name)} = {@expression(value)};"
    :assign(name, value) => "{@name(name)} = {@expression(value)};"
    :assign_field(object, field, value) =>
      "{@expression(object)}.{@name(field)} = {@expression(value)};"
    :evaluate(value) => "{@expression(value)};"
    :return_value(value) => "return {@expression(value)};"
    :use_feature(feature, at) => "{@name(Name { text: "use", at })} {feature.name};"
    :register(callback, interface, at) =>
      "{@name(Name { text: "register", at })} {@expression(callback)} as {@name(interface)};"
    :choose(branches, otherwise) =>
      "{branches.map(branch => "if {@branch(branch)} else ").join("")}{@block(otherwise)}"
    :repeat(branch) => "while {@branch(branch)}"
  }
}

fn Printer.branch(self, branch: Branch) -> Text {
  "{@expression(branch.condition)} {@block(branch.body)}"
}

fn Printer.expression(self, expression: Expression) -> Text {
  var text: Text = match expression.start {
    :literal => "null"
    :this(at) => @name(Name { text: "this", at })
    :variable(name) => @name(name)
    :call(name, arguments) => @call(name, arguments)
    :new(class, arguments) => "new {@call(class, arguments)}"
  }

  for member in expression.members {
    text.add(match member {
      :field(name) => ".{@name(name)}"
      :call(name, arguments) => ".{@call(name, arguments)}"
    })
  }

  text
}

fn Printer.call(self, name: Name, arguments: [Expression]) -> Text {
  "{@name(name)}({arguments.map(argument => @expression(argument)).join(",")})"
}

fn without_layout(text: Str) -> Text { text.words().list().join("").replace("else\{}", "") }

test "a random app can be written out again from what was parsed" (seed: u64) {
  text = random_apps.write(seed)
  printer = Printer { lines: text.lines().map(line => Text(line)) }
  expect without_layout(printer.program(parse_text(text))) == without_layout(text)
}
