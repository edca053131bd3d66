// Small recursive apps get their verdict without too much work. test/recursive_apps.sh times more.
import server/scenarios { CommandResult, run_command, write_file }
import ./generators/ordinary_recursive_apps
import ./generators/ring_apps
import ./lowering { lower_text }
import ./main { with_tool }
import ./solver

fn expect_match(app: Str, feature: Str) {
  with_tool(() => {
    write_file("app", app)
    expect run_command("app") == CommandResult {
      stdout: "ok: {feature} is declared and reached\nThe declaration matches the code.\n",
    }
  })
}

test "an address book in a balanced tree gets its verdict" with scenarios {
  expect_match(
    ordinary_recursive_apps.book(adds: each(1, 5, 50), drops: each(0, 1, 3, 50)),
    "contacts",
  )
}

test "a menu whose tasks each show it again gets its verdict" with scenarios {
  expect_match(ordinary_recursive_apps.menu(each(1, 2, 40, 200, 300)), "camera")
}

test "classes that each call a method which they all have get their verdict" with scenarios {
  expect_match(ordinary_recursive_apps.steps(each(1, 2, 40, 200)), "camera")
}

test "boxes that each draw their child get their verdict" with scenarios {
  expect_match(ordinary_recursive_apps.boxes(each(1, 2, 40, 300)), "camera")
}

test "screens that each open the next get their verdict" with scenarios {
  expect_match(ordinary_recursive_apps.screens(each(1, 2, 40, 125, 130)), "camera")
}

test "however an app recurses, its work grows no faster than its calls times its `new`s" (
  seed: u64,
) {
  app = lower_text(ring_apps.write(seed))
  facts = solver.solve(app)
  most = 5000 + 4 * app.calls.size * app.allocations.size
  expect facts.edges.size <= most and facts.frames.size <= most and facts.objects.size <= most
}
