// Writes random small apps whose stages each lead to the next, and the last back to the first. They
// differ in how a stage gets there, and in what it makes and calls on the way.
import random

const library = `
  interface Stage { fn run(); }
  global current, state;
  class Button { field task; fn init(task) { this.task = task; } fn run() { this.task.run(); } }
  class Pair {
    field a, b;
    fn init(a, b) { this.a = a; this.b = b; }
    fn with_a(a) { return new Pair(a, this.b); }
    fn with_b(b) { return new Pair(this.a, b); }
    fn turn() { return this.a.with_b(this.with_a(this.b)); }
    fn tidy() { return this.with_a(this.a.turn()).turn(); }
  }
  fn go(stage) { current = stage; current.run(); }
  fn set(stage) { keep(stage); }
  fn keep(stage) { current = stage; }
  fn button(task) { register new Button(task) as Stage; }
  entry fn main() { state = new Pair(state, state); stage0(); }
  `

// In these, # stands for the next stage's number.
const hand_overs: List<Text> = [
  "stage#();",
  "stage#(); stage#(); stage#();",
  "current = new Stage#(); current.run();",
  "set(new Stage#()); current.run();",
  "go(new Stage#());",
  "button(new Stage#());",
  "current = new Stage#(); register current as Stage;",
]

const chores: List<Text> = [
  "",
  "state = new Pair(state, state);",
  "state = state.with_a(state);",
  "state = state.tidy();",
  "stage0();",
]

pub fn write(seed: u64, most_stages: Int = 30) -> Text {
  var rng = random.new(seed), text = copy library
  stages = 1 + rng.below(most_stages)

  // Most stages of an app are alike.
  usual = body(edit rng)
  for i in 0..stages {
    code = if rng.below(4) > 0 { usual } else { body(edit rng) }
    text.add("\nclass Stage{i} \{ fn run() \{ stage{i}(); } }")
    text.add("\nfn stage{i}() \{ {code.replace("#", "{(i + 1) % stages}")} return null; }")
  }

  text
}

fn body(edit rng: random.Rng) -> Text {
  "{chores[rng.below(chores.size)]} {hand_overs[rng.below(hand_overs.size)]}"
}
