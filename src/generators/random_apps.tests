// Writes random valid apps. They have few names, so that objects often meet.
import random
import ../feature { Feature }

type Writer { rng: random.Rng, is_method: Bool = false }

// Most routines have `size` statements.
pub fn write(seed: u64, size: Int = 3) -> Text {
  var writer = Writer { rng: random.new(seed) }
  var text = "global g; interface I \{ fn a(x); } interface J \{ fn a(x); fn b(x, y); }\n"
  for name in ["main", "other"] {
    text.add("entry fn {name}() {writer.body(["x", "y"], 2 * size)}")
  }

  for name in ["h", "k"] { text.add("fn {name}(x, y) {writer.body([], size)}") }

  // The classes differ in which methods they have, and in how many parameters those take.
  writer.is_method = true
  text.add(
    "class A \{ field p, q; fn init(x) {writer.body(["y"], 1)} fn a(x) {writer.body(["y"], size)} }"
  )
  text.add("class B \{ fn a(x, y) {writer.body([], size)} fn b(x, y) {writer.body([], size)} }")
  text.add("class C \{ fn b(x) {writer.body(["y"], size)} }")
  text
}

// Every routine has the locals x and y. `undefined` lists those that aren't its parameters.
fn Writer.body(edit self, undefined: [Str], size: Int) -> Text {
  var text = "\{\n"
  for name in undefined {
    text.add("var {name} = {@pick(["null", "new A(null)", "new B()", "new C()"])};\n")
  }

  "{text}{@statements(size, 2)}}\n"
}

fn Writer.statements(edit self, count: Int, depth: Int) -> Text {
  var text = ""
  for _ in 0..count { text.add("{@statement(depth)}\n") }
  text
}

// Some blocks have a local of their own, whose name a later block uses again.
fn Writer.block(edit self, depth: Int) -> Text {
  statements = @statements(@rng.below(3), depth - 1)
  if @rng.below(4) > 0 { return "\{\n{statements}}" }

  inner = "inner{depth}"
  changed = "if x \{ {inner} = {@expression(1)}; }"
  "\{\nvar {inner} = {@expression(1)}; {changed}\n{statements}{@pick(["x", "y"])} = {inner};\n}"
}

fn Writer.statement(edit self, depth: Int) -> Text {
  match @rng.below(if depth > 0 { 16 } else { 12 }) {
    0..=3 => "{@pick(["x", "y", "x", "y", "g"])} = {@expression(2)};"
    4..=5 => "{@expression(1)}.{@pick(["p", "q"])} = {@expression(1)};"
    6..=8 => "{@call(1)};"
    9 => "register {@expression(1)} as {@pick(["I", "J"])};"
    10 => "return {@expression(1)};"
    11 => "use {Feature.all[@rng.below(Feature.all.size)].name};"
    12 => "if {@expression(1)} {@block(depth)}"
    13 => "if {@expression(1)} {@block(depth)} else if {@expression(1)} {@block(depth)} else {@block(depth)}"
    else => "while {@expression(1)} {@block(depth)}"
  }
}

fn Writer.expression(edit self, depth: Int) -> Text {
  match @rng.below(if depth > 0 { 9 } else { 5 }) {
    0..=2 => @pick(["x", "y"])
    3 => @pick(["g", if @is_method { "this" } else { "null" }])
    4 => @pick(["new B()", "new C()"])
    5 => "new A({@expression(depth - 1)})"
    6..=7 => "{@expression(depth - 1)}.{@pick(["p", "q"])}"
    else => @call(depth - 1)
  }
}

fn Writer.call(edit self, depth: Int) -> Text {
  match @rng.below(3) {
    0 => "{@pick(["h", "k"])}({@expression(depth)}, {@expression(depth)})"
    1 => "{@expression(depth)}.{@pick(["a", "b"])}({@expression(depth)})"
    else => "{@expression(depth)}.{@pick(["a", "b"])}({@expression(depth)}, {@expression(depth)})"
  }
}

fn Writer.pick(edit self, choices: [Str]) -> Text { choices[@rng.below(choices.size)] }
