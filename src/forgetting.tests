// Which recursion is costly, and then what it forgets.
import server/scenarios { CommandResult, run_command, write_file }
import ./generators/layered_apps
import ./generators/ordinary_recursive_apps
import ./generators/random_apps
import ./generators/retry_apps
import ./generators/ring_apps
import ./keeping_apart { expect_report, mixed_up }
import ./lowering { lower_text, names_of }
import ./main { with_tool }
import ./models/plain_forgetting { costly_routines, led_to, recursive_routines }
import ./solver { solve_impatiently, tasks_run, tasks_run_in_recursion }

// The names of the costly routines.
fn costly(text: Str) -> Text {
  app = lower_text(text)
  facts = solver.solve(app)
  names_of(app, facts.forgetful.costly).keys().sorted().join(" ")
}

test "recursion is costly only if it has more than 1,000 chains" {
  // Three chains start with f's own call, and three with each call in main.
  calls = "fn f() \{ f(); } entry fn main() \{ {"f();".repeat(332)} }"
  expect costly(calls) == ""
  expect costly("{calls} entry fn other() \{ f(); }") == "f"
  expect costly("{calls} fn dead() \{ f(); }") == ""

  // These have 9 + 81 + 729 and 10 + 100 + 1,000 chains.
  expect costly("entry fn f() \{ {"f();".repeat(9)} }") == ""
  expect costly("entry fn f() \{ {"f();".repeat(10)} }") == "f"
}

test "the chains of the code that recursion leads to count, however far away it is" {
  // Twelve chains start before `far`, and each of its calls ends three.
  code = "entry fn f() \{ f(); a(); } fn a() \{ b(); } fn b() \{ far(); } fn leaf() \{}"
  expect costly("{code} fn far() \{ {"leaf();".repeat(329)} }") == ""
  expect costly("{code} fn far() \{ {"leaf();".repeat(330)} }") == "f"
}

test "other code's calls of a shared helper don't make recursion costly" {
  code = "entry fn f() \{ f(); log(); } fn log() \{ write(); } fn write() \{}"
  expect costly("{code} entry fn busy() \{ {"log();".repeat(2000)} }") == ""
}

test "a method call counts for each of its receivers, even if a factory makes them" {
  code = "class T \{ fn show() \{ g.show(); } } global g; fn make() \{ return new T(); }"
  made = each("g = new T();", "g = make();")

  // With n receivers, each call starts n + n * n + n * n * n chains.
  expect costly("{code} entry fn main() \{ {made.repeat(7)} g.show(); }") == ""
  expect costly("{code} entry fn main() \{ {made.repeat(8)} g.show(); }") == "T.show"
}

test "a `new` ends a chain for each object that it stands for" {
  // These `new`s stand for 40 and 85 objects, and end 13 and 21 chains of calls.
  expect costly("class A \{} entry fn f() \{ {"f();".repeat(3)} new A(); }") == ""
  expect costly("class A \{} entry fn f() \{ {"f();".repeat(4)} new A(); }") == "f"
}

test "an app with no recursion forgets no trail, however many steps it takes" (seed: u64) {
  app = lower_text(layered_apps.write(seed))
  facts = solver.solve(app, Patience { chains: 0, first_look: 0 })
  expect facts.forgetful.costly.is_empty() and recursion.routines_found(app, facts.edges).is_empty()
}

test "recursive code, and no other, forgets the calls that led to it" (seed: u64) {
  app = lower_text(each(layered_apps.write_with_knot(seed), random_apps.write(seed)))
  facts = solve_impatiently(app)
  recursive = recursive_routines(facts)
  expect recursion.routines_found(app, facts.edges) == recursive
  expect facts.forgetful.costly == recursive
}

test "just the recursion that's over the limit forgets, whenever the solver looks" (seed: u64) {
  text = each(
    retry_apps.write(seed),
    layered_apps.write_with_knot(seed),
    random_apps.write(seed),
    ring_apps.write(seed, most_stages: 6),
  )

  app = lower_text(text)
  facts = solver.solve(app)
  expect facts.forgetful.costly == costly_routines(app, facts)

  hasty = solver.solve(app, Patience { first_look: Size(seed % 100) })
  expect hasty.forgetful == facts.forgetful and hasty.edges == facts.edges
}

test "the drawn retries fall on both sides of the limit" {
  costly_apps = List.filled_by(100, i => u64(i)).count(seed => {
    not solver.solve(lower_text(retry_apps.write(seed))).forgetful.costly.is_empty()
  })

  expect 25 <= costly_apps <= 75
}

// The ways for the case of a recursive function to get back to it.
table Detour | call: Str       | code: Str {
  straight   | "walk(x)"       | ""
  helper     | "rule#(x)"      | "fn rule#(x) \{ return walk(x); }"
  method     | "x.rule#(x)"    | "class Rule# \{ fn rule#(x) \{ return walk(x); } } entry fn use#() \{ rules = new Rule#(); }"
  nested     | "walk(walk(x))" | ""
}

type Cases = List<Detour> where it.size <= 6

test "a function that leads back to itself in many ways has one frame" (
  more: Cases,
  first: Detour,
) {
  cases = List.filled(11, first) + more
  var text = "global rules; class Made \{} entry fn main() \{ walk(rules); }", body = ""
  for i, detour in cases {
    text.add(detour.code.replace("#", "{i}"))
    body.add("if x \{ return {detour.call.replace("#", "{i}")}; }")
  }

  text.add("fn walk(x) \{ {body} return new Made(); }")
  app = lower_text(text)
  facts = solver.solve(app)

  expect facts.frames.count(frame => app.routines[frame.routine].name == "walk") == 1
}

test "costly recursion mixes up its own invocations, and not those of cheap recursion" {
  more = "fn spin(x) \{ {"spin(x);".repeat(12)} return x; }"
  expect tasks_run("spin(a).run(); spin(b);", more) == "AB"
  expect tasks_run("spin(a); last(new Node(a, null)).run(); last(new Node(b, null));", more) == "A"
}

test "a constructor keeps its objects apart, even if it's costly recursion itself" {
  more = `
    class Chain { fn init(item) { this.item = item; tangle(null, null); } }
    class Tree { fn init(item) { this.item = item; this.next = new Tree(null); new Tree(null); } }
    fn tree(item) { return new Tree(item); }
    `
  body = each("new Chain(a).item.run(); new Chain(b);", "tree(a).item.run(); tree(b);")
  expect tasks_run_in_recursion(body, more) == "A"
}

test "in costly recursion, only a callback tells two receivers of one call apart" {
  // Each box is given its own item again, and only the first box's is run.
  more = `class Turner { fn run() { this.next = this.item; } }`
  boxes = "var x = new Turner(); x.item = a; var y = new Turner(); y.item = b; var both = x;"
    + "if x \{ both = y; }"
  expect tasks_run("{boxes} both.run(); x.next.run();", more) == "A"
  expect tasks_run_in_recursion("{boxes} both.run(); x.next.run();", more) == "AB"
  expect tasks_run_in_recursion("{boxes} register both as Task; x.next.run();", more) == "A"
}

test "with two callers, nine calls of itself make a function forget, and eight don't"
    with scenarios {
  code = `
    declare camera;
    fn eight(t) { eight(null); eight(null); eight(null); eight(null); eight(null); eight(null); eight(null); eight(null); return t; }
    fn nine(t) { nine(null); nine(null); nine(null); nine(null); nine(null); nine(null); nine(null); nine(null); nine(null); return t; }
    entry fn main() {
      eight(new Scan()).run();
      eight(new Track());
      nine(new Scan()).run();
      nine(new Invite());
    }
    `
  report = """
    ok: camera is declared and reached
    undeclared: contacts
      main.app:4:10: entry point main
      main.app:7:20: calls Invite.run on the Invite from main.app:8:12
      tasks.app:2:27: uses contacts
    The declaration doesn't match the code.

    """
  expect_report(code, 1, report)
}

test "a method that costly recursion calls forgets its receivers for all its callers"
    with scenarios {
  code = `
    declare camera;
    interface Timer { fn on_tick(); }
    class Slot { field item, next; fn turn() { this.next = this.item; } }
    class Clock { field item, next; fn on_tick() { this.next = this.item; } }
    fn tangle() { tangle(); tangle(); tangle(); tangle(); tangle(); tangle(); tangle(); tangle(); tangle(); tangle(); new Slot().turn(); register new Clock() as Timer; }
    entry fn slots() {
      var a = new Slot(); a.item = new Scan();
      var b = new Slot(); b.item = new Invite();
      if a { b = a; }
      b.turn();
      a.next.run();
    }
    entry fn clocks() {
      var a = new Clock(); a.item = new Scan();
      var b = new Clock(); b.item = new Track();
      if a { b = a; }
      register b as Timer;
      a.next.run();
    }
    entry fn main() { tangle(); }
    `
  report = """
    ok: camera is declared and reached
    undeclared: contacts
      main.app:6:10: entry point slots
      main.app:11:10: calls Invite.run on the Invite from main.app:8:36
      tasks.app:2:27: uses contacts
    The declaration doesn't match the code.

    """
  expect_report(code, 1, report)
}

test "a costly menu keeps two calls of a factory apart, with what they make" with scenarios {
  kit = `
    fn make(task) { return new Button(task); }
    fn button(task) { register make(task) as Click; }
    class Track { fn run() { use location; } }
    class Invite { fn run() { use contacts; } }
    `
  first = "  button(new Track());\n  make(new Invite());\n"
  report = """
    ok: camera is declared and reached
    undeclared: location
      menu.app:612:10: entry point main
      menu.app:612:19: calls menu
      menu.app:309:3: calls button
      menu.app:5:19: registers Button.on_click on the Button from menu.app:4:28
      menu.app:3:107: calls Track.run on the Track from menu.app:309:14
      menu.app:6:26: uses location
    The declaration doesn't match the code.

    """
  with_tool(() => {
    write_file("menu.app", ordinary_recursive_apps.menu(300, kit, first))
    expect run_command("menu.app") == CommandResult { exit_code: 1, stdout: report }
  })
}

test "beside a costly tree, other code keeps its three calls and nothing is lost" with scenarios {
  code = `
    class Track { fn run() { use location; } }
    class Scan { fn run() { use camera; } }
    class Idle { fn run() {} }
    fn one(x) { return two(x); }
    fn two(x) { return three(x); }
    fn three(x) { return x; }
    entry fn main() {
      one(new Idle()).run();
      one(new Scan());
      book = put(book, new Track());
      first(book).run();
    }
    `
  report = """
    ok: contacts is declared and reached
    undeclared: location
      tasks.app:7:10: entry point main
      tasks.app:11:15: calls Track.run on the Track from tasks.app:10:24
      tasks.app:1:26: uses location
    The declaration doesn't match the code.

    """
  with_tool(() => {
    write_file("book.app", ordinary_recursive_apps.book(adds: 1, drops: 1))
    write_file("tasks.app", code)
    expect run_command(each("book.app tasks.app", "tasks.app book.app"))
      == CommandResult { exit_code: 1, stdout: report }
  })
}

test "beside recursion, the rest of the code keeps its three calls" (seed: u64) {
  app = lower_text(layered_apps.write_with_knot(seed))
  facts = solve_impatiently(app)
  expect mixed_up(app, facts, :nearest_calls(recursive_routines(facts))) == []
}

test "code that no costly recursion leads to keeps its receivers and owners" (seed: u64) {
  app = lower_text(layered_apps.write_with_knot(seed))
  facts = each(solve_impatiently(app), solver.solve(app))
  blurred = led_to(facts, facts.forgetful.costly)
  expect facts.forgetful.blurred == blurred
  expect mixed_up(app, facts, :owners(blurred)) == []
}

// The tests of apps with a knot would show little if those never made the solver forget.
test "most apps with a knot forget some trails" {
  costly_apps = List.filled_by(100, i => u64(i)).count(seed => {
    app = lower_text(layered_apps.write_with_knot(seed))
    not solve_impatiently(app).forgetful.costly.is_empty()
  })

  expect costly_apps >= 50
}
