import ./facts { Forgetful }
import ./forgetting { Patience }
import ./generators/ordinary_recursive_apps
import ./generators/recursive_pass_apps
import ./lowering { lower_text, names_of }
import ./recursion
import ./solver { edges_after }

// Each new start is given twice as many steps, so finding the pieces one by one would take ages.
test "no piece of recursion keeps the solver's first look from finding the others" (seed: u64) {
  stages = 16
  app = lower_text(recursive_pass_apps.write(seed, stages))
  edges = edges_after(Patience {}.first_look, app, Forgetful {})

  found = names_of(app, recursion.routines_found(app, edges))
  for stage in 0..stages { expect found.has("N0.stage{stage}") }
}

test "the solver's second look finds all of a long state machine, even one with helpers" {
  plain = ordinary_recursive_apps.steps(150)
  helpers = "fn set(step) \{ keep(step); } fn keep(step) \{ current = step; }"
  text = each(plain, plain.replace("current = ", "set(").replace("(); cur", "()); cur") + helpers)
  app = lower_text(text)

  first_look = Patience {}.first_look
  forgetful = forgetting.choose(app, edges_after(first_look, app, Forgetful {}), Patience {})
  expect recursion.routines_found(app, edges_after(first_look, app, forgetful)).size == 150
}
