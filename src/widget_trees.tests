// Writes random apps that have many equally short paths to a feature. Several entry points run
// widgets, which run the next tier's widgets in their fields, and the last tier uses features.
import random

const tiers = 3
const width = 3

const classes = `
  class Row { field p, q; fn run() { this.p.run(); this.q.run(); } }
  class Column { fn run() { this.q.run(); this.p.run(); } }
  class Scan { fn run() { use camera; } }
  class Snap { fn run() { use camera; use location; } }
  class Invite { fn run() { use contacts; } }
  `

pub fn write(seed: u64) -> Text {
  var rng = random.new(seed), text = copy classes
  for tier in 0..tiers {
    kinds: List<Text> = if tier == tiers - 1 {
      ["Scan", "Snap", "Invite"]
    } else {
      ["Row", "Row", "Column"]
    }

    for i in 0..width {
      name = "w{tier}_{i}"
      var body = "{name} = new {kinds[rng.below(kinds.size)]}();"
      for _ in 0..rng.below(4) {
        if tier < tiers - 1 {
          body.add(" {name}.{["p", "q"][rng.below(2)]} = {widget(edit rng, tier + 1)};")
        }
      }

      if tier == 0 {
        body.add(" shown = {name}; {if rng.below(3) == 0 { name } else { "shown" }}.run();")
      }

      text.add("\nglobal {name}; entry fn make_{name}() \{ {body} }")
    }
  }

  "{text}\nglobal shown;"
}

fn widget(edit rng: random.Rng, tier: Int) -> Text { "w{tier}_{rng.below(width)}" }
