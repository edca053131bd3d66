import ./lowering { lower_text }

const library = `
  interface Task { fn run(); }
  class A implements Task { fn run() {} }
  class B implements Task { fn run() {} }
  class Box {
    field item;
    fn set(item) { this.item = item; }
    fn get() { return this.item; }
    fn pass(x) { return x; }
  }
  class Node { field item, next; fn init(item, next) { this.item = item; this.next = next; } }
  class List {
    field head;
    fn add(item) { this.head = new Node(item, this.head); }
    fn run_all() { var node = this.head; while node { node.item.run(); node = node.next; } }
  }
  class Relay { field next; fn run() { this.next.run(); } }
  class Registrar { fn run() { register new B() as Task; } }
  class Swapper { fn set(first, second) { second.run(); } }
  global shared;
  fn pass(x) { return x; }
  fn pass_twice(x) { return pass(x); }
  fn boxed(x) { var box = new Box(); box.set(x); return box; }
  fn last(node) { if node.next { return last(node.next); } return node.item; }
  fn never_called() { new A().run(); shared = new A(); }
  `

// Which of A.run and B.run are reached from an entry point with this body, as in "AB".
pub fn tasks_run(body: Str, more: Str = "") -> Text {
  text = "{library} {more} entry fn main() \{ var a = new A(); var b = new B(); {body} }"
  app = lower_text(text)
  reached = solve(app).frames.map(frame => app.routines[frame.routine].name)
  ["A", "B"].filter(class => reached.has("{class}.run")).join("")
}

// Which of A.run and B.run are reached if costly recursion has this body.
pub fn tasks_run_in_recursion(body: Str, more: Str = "") -> Text {
  tangle = "fn tangle(a, b) \{ {"tangle(a, b);".repeat(12)} {body} }"
  tasks_run("tangle(a, b);", more: "{more} {tangle}")
}

test "a callback is followed through fields, helpers and globals" {
  expect tasks_run("var box = new Box(); var alias = box; alias.item = a; box.item.run();") == "A"
  expect tasks_run("var box = new Box(); while a \{ box.get().run(); box.set(b); }") == "B"
  expect tasks_run("boxed(boxed(pass_twice(a))).get().get().run();") == "A"
  expect tasks_run("last(new Node(null, new Node(null, new Node(b, null)))).run();") == "B"
  expect tasks_run("shared = b;", more: "entry fn other() \{ shared.run(); }") == "B"
  expect tasks_run("var r = new Relay(); r.next = r; r.next = a; r.run();") == "A"
}

test "the platform calls what's registered, even by another callback" {
  expect tasks_run("register pass(a) as Task;") == "A"
  expect tasks_run("register new Registrar() as Task;") == "B"
  expect tasks_run("register boxed(a) as Task; register null as Task;") == ""
}

test "code that no entry point reaches has no effect" {
  expect tasks_run("") == ""
  expect tasks_run("shared.run();") == ""
  expect tasks_run("return; a.run();") == ""
  expect tasks_run("shared.run(); return; shared = a;") == ""
}

test "a method isn't a target unless its receiver arrives" {
  expect tasks_run("a.run();") == "A"
  expect tasks_run("pass(a).run(); pass(b);") == "A"
  expect tasks_run("pass_twice(a); pass_twice(b).run();") == "B"
  expect tasks_run("var box = new Box(); box.pass(a).run(); box.pass(b);") == "A"
  expect tasks_run("boxed(a).get().run(); boxed(b);") == "A"
  expect tasks_run("new Node(a, b).next.run();") == "B"
  expect tasks_run("var x = new List(); x.add(a); new List().add(b); x.run_all();") == "A"
}

test "a local holds only what can reach that point" {
  expect tasks_run("var x = a; x = b; x.run();") == "B"
  expect tasks_run("var x = a; x.run(); x = b;") == "A"
  expect tasks_run("var x = a; if x \{ x = b; } x.run();") == "AB"
  expect tasks_run("var x = a; if x \{ x = b; } else \{ x.run(); }") == "A"
  expect tasks_run("var x = a; if x \{ x = b; } else \{ x = null; } x.run();") == "B"
  expect tasks_run("var x = a; if x \{ x = b; return; } x.run();") == "A"
  expect tasks_run("var x = a; while x.run() \{ if x \{ x = b; } }") == "AB"
  expect tasks_run("var x = a; while x \{ x = b; } x.run();") == "AB"
  expect tasks_run("var x = a; while x \{ x = b; x.run(); }") == "B"
}

test "a method is called whatever its number of parameters" {
  expect tasks_run("new Swapper().set(a, b);") == "B"
  expect tasks_run("new Swapper().set(a);") == ""
  expect tasks_run("var box = new Box(); box.set(a, b); box.get().run();") == "A"
}

// The edges that the solver has found after so many steps of one start.
pub fn edges_after(most_steps: Int, app: App, forgetful: Forgetful) -> Set<Edge> {
  var solver = Solver(app, forgetful), steps = 0
  while steps < most_steps and not solver.is_done() { steps += solver.advance(app) }
  solver.known.edges
}

// Takes all recursion to be costly, and looks for it from the first step.
pub fn solve_impatiently(app: App) -> Facts { solve(app, Patience { chains: 0, first_look: 1 }) }
