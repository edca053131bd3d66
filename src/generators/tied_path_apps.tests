// Writes random apps that have many equally short paths to a feature. Several entry points run
// widgets, which run the next tier's widgets in their fields, and the last tier uses features.
import random

const tiers = 3
const width = 3

const classes = `
  class Row { field p, q; fn run() { this.p.run(); this.q.run(); } }
  class Column { fn run() { this.q.run(); this.p.run(); } }
  class Scan { fn run() { use camera; } }
  class Snap { fn run() { use camera; use location; } }
  class Invite { fn run() { use contacts; } }
  `

pub fn write(seed: u64) -> Text {
  var rng = random.new(seed), text = copy classes
  for tier in 0..tiers {
    kinds: List<Text> = if tier == tiers - 1 {
      ["Scan", "Snap", "Invite"]
    } else {
      ["Row", "Row", "Column"]
    }

    for i in 0..width {
      name = "w{tier}_{i}"
      var body = "{name} = new {kinds[rng.below(kinds.size)]}();"
      for _ in 0..rng.below(4) {
        if tier < tiers - 1 {
          body.add(" {name}.{["p", "q"][rng.below(2)]} = {widget(edit rng, tier + 1)};")
        }
      }

      if tier == 0 {
        body.add(" shown = {name}; {if rng.below(3) == 0 { name } else { "shown" }}.run();")
      }

      text.add("\nglobal {name}; entry fn make_{name}() \{ {body} }")
    }
  }

  "{text}\nglobal shown;"
}

// Widgets that hold any later ones, and register some where they would have run them. Equally short
// paths can then differ before a registration, after it, and in how early they make it.
pub fn write_with_callbacks(seed: u64) -> Text {
  var rng = random.new(seed)
  var text = copy `
    interface Task { fn run(); }
    class Scan { fn run() { use camera; } }
    class Screen { fn run() { var r = new Row(); r.p = this.p; r.q = this.q; register r as Task; } }
    `
  for class in ["Row", "Column"] {
    body = List.filled_by(3, _ => start(edit rng, "this.{["p", "q"][rng.below(2)]}")).join(" ")
    text.add("\nclass {class} \{ field p, q; fn run() \{ {body} } }")
  }

  for i in 0..12 {
    var body = "w{i} = new {if i >= 10 { "Scan" } else { ["Row", "Column", "Screen", "Screen"][rng.below(4)] }}();"
    for _ in 0..if i < 10 { 1 + rng.below(4) } else { 0 } {
      body.add(" w{i}.{["p", "q"][rng.below(2)]} = w{min(i + 1 + rng.below(4), 11)};")
    }

    if i < 3 { body.add(" shown = w{i}; {start(edit rng, "shown")}") }
    text.add("\nglobal w{i}; entry fn make_w{i}() \{ {body} }")
  }

  "{text}\nglobal shown;"
}

fn start(edit rng: random.Rng, widget: Str) -> Text {
  if rng.below(4) == 0 { "register {widget} as Task;" } else { "{widget}.run();" }
}

fn widget(edit rng: random.Rng, tier: Int) -> Text { "w{tier}_{rng.below(width)}" }
