// Applies the rules until they give nothing new.
import ./app { App }
import ./facts { Fact, Facts }
import ./rules

pub fn solve(app: App) -> Facts {
  var known = Facts(), pending = List<Fact>()
  learn(edit known, edit pending, rules.initial_facts(app))
  while pending.pop() is some(cause) {
    learn(edit known, edit pending, rules.consequences(app, cause))
    learn(edit known, edit pending, rules.transfers(known, cause))
  }

  known
}

// Adds the facts, and queues those that are new.
fn learn(edit known: Facts, edit pending: List<Fact>, effects: [Fact]) {
  for effect in effects {
    if known.add(effect) { pending.push(effect) }
  }
}
