// Writes random small apps that get a false alarm if their recursion forgets. Anything from a few
// to thousands of chains of calls lead to it.
import random

const library = `
  class Scan { fn run() { use camera; } }
  class Invite { fn run() { use contacts; } }
  class Box { field item; }
  fn boxed(t) { var box = new Box(); box.item = t; return box; }
  fn again(t) { retry(t); }
  global tools;
  `

pub fn write(seed: u64) -> Text {
  var rng = random.new(seed)
  function = "fn retry(t) \{ {retries(edit rng)} return boxed(t); }"
  method = "class Tools \{ fn retry(t) \{ {retries(edit rng)} return boxed(t); } }"
  wrap = "fn wrap(t) \{ return {["retry", "tools.retry"][rng.below(2)]}(t); }"
  setup = "tools = new Tools();".repeat(1 + rng.below(2))
  uses = "wrap(new Scan()).item.run(); {"wrap(new Invite());".repeat(1 + rng.below(3))}"
  [library, function, method, wrap, "entry fn main() \{ {setup} {uses} }"].join("\n")
}

fn retries(edit rng: random.Rng) -> Text {
  var text = ""
  for _ in 0..rng.below(12) {
    text.add("{["retry", "retry", "again", "tools.retry"][rng.below(4)]}(null); ")
  }

  text
}
