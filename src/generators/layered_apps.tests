// Writes random valid apps that have little or no recursion. Their code is in layers, which call
// deeper ones by way of functions, methods, constructors and callbacks.
import random

const layers = 5

// Only the layer `knot` may call itself or the one above it.
type Writer { rng: random.Rng, knot: Int? = none, layer: Int = 0, is_method: Bool = false }

// An app that has no recursion.
pub fn write(seed: u64) -> Text { write_layers(Writer { rng: random.new(seed) }) }

// An app that usually has some recursion, with other code above and below it.
pub fn write_with_knot(seed: u64) -> Text {
  var rng = random.new(seed)
  knot = 1 + rng.below(3)
  write_layers(Writer { rng, knot })
}

fn write_layers(take writer: Writer) -> Text {
  var text = "entry fn main() \{ var x = new Shared(); var y = new Shared(); {writer.body(6)} }\n"
  var methods = ""
  for layer in 1..=layers {
    writer.layer = layer
    writer.is_method = false
    text.add("fn f{layer}(x, y) \{ {writer.body(2)} }\n")

    writer.is_method = true
    text.add("class C{layer} \{ fn init(x, y) \{ {writer.body(1)} this.p = x; } }\n")
    text.add("interface I{layer} \{ fn m{layer}(x, y); }\n")
    methods.add("fn m{layer}(x, y) \{ {writer.body(2)} }\n")
  }

  "{text}class Shared \{ field p;\n{methods}}"
}

fn Writer.body(edit self, size: Int) -> Text {
  var text = ""
  for _ in 0..size { text.add("{@statement()} ") }
  if @layer == @knot {
    for _ in 0..@rng.below(4) { text.add("{@call(max(@layer - @rng.below(4) / 3, 1))} ") }
  }

  "{text}return {@value()};"
}

fn Writer.statement(edit self) -> Text {
  if @layer == layers or @rng.below(5) == 0 { return "{@variable()}.p = {@value()};" }

  @call(min(@layer + 1 + @rng.below(2), layers))
}

fn Writer.call(edit self, callee: Int) -> Text {
  into = ["x", "y"][@rng.below(2)]
  arguments = "({@value()}, {@value()})"
  match @rng.below(8) {
    0..=1 => "{into} = f{callee}{arguments};"
    2..=5 => "{into} = {@value()}.m{callee}{arguments};"
    6 => "{into} = new C{callee}{arguments}.p;"
    else => "register {@value()} as I{callee};"
  }
}

fn Writer.value(edit self) -> Text {
  match @rng.below(6) {
    0..=1 => "new Shared()"
    2 => "{@variable()}.p"
    else => @variable()
  }
}

fn Writer.variable(edit self) -> Text {
  ["x", "y", "this"][@rng.below(if @is_method { 3 } else { 2 })]
}
