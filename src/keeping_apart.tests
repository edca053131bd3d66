// A callback that's given to one invocation of shared code isn't called through another.
import server/scenarios { CommandResult, run_command, write_file }
import ./app { App }
import ./facts { Facts, Frame }
import ./generators/layered_apps
import ./lowering { lower_text }
import ./main { only_camera, with_tool }
import ./models/plain_keeping_apart
import ./solver { tasks_run, tasks_run_in_recursion }

test "two widgets don't share the listeners in their lists" {
  widget = `
    class Widget {
      field listeners;
      fn init() { this.listeners = new List(); }
      fn listen(task) { this.listeners.add(task); }
      fn run() { this.listeners.run_all(); }
    }
    `
  body =
    "var shown = new Widget(); shown.listen(a); new Widget().listen(b); register shown as Task;"
  expect tasks_run(body, more: widget) == "A"
}

test "helpers are kept apart three calls deep, and beyond that nothing is lost" {
  deeper = "fn pass_3(x) \{ return pass_twice(x); } fn pass_4(x) \{ return pass_3(x); }"
  expect tasks_run("pass_3(a).run(); pass_3(b);", more: deeper) == "A"
  expect tasks_run("pass_4(a).run(); pass_4(b);", more: deeper) == "AB"
}

type Helper = function | method_of_shared_object | method_of_new_object | constructor

// A helper of this kind, which takes x and gives back `result`.
fn Helper.define(self, name: Str, result: Str) -> Text {
  class = "class {name} \{ fn go(x) \{ return {result}; } }"
  match self {
    :function => "fn {name}(x) \{ return {result}; }"
    :method_of_shared_object =>
      "{class} global the_{name}; entry fn make_{name}() \{ the_{name} = new {name}(); }"
    :method_of_new_object => class
    :constructor => "class {name} \{ fn init(x) \{ this.item = {result}; } }"
  }
}

fn Helper.call(self, name: Str, argument: Str) -> Text {
  match self {
    :function => "{name}({argument})"
    :method_of_shared_object => "the_{name}.go({argument})"
    :method_of_new_object => "new {name}().go({argument})"
    :constructor => "new {name}({argument}).item"
  }
}

test "three nested helpers of any kinds keep two invocations apart, and what they make" {
  (outer, middle, inner) = (each(Helper.all), each(Helper.all), each(Helper.all))
  more = [
    outer.define("Outer", middle.call("Middle", "x")),
    middle.define("Middle", inner.call("Inner", "x")),
    inner.define("Inner", each("x", "new Node(x, null).item")),
  ]

  body = "{outer.call("Outer", "a")}.run(); {outer.call("Outer", "b")};"
  expect tasks_run(body, more: more.join("\n")) == "A"
  expect tasks_run_in_recursion(body, more: more.join("\n")) == "A"
}

pub const tasks = `
  class Scan { fn run() { use camera; } }
  class Invite { fn run() { use contacts; } }
  class Track { fn run() { use location; } }
  `

const lists = `
  interface Click { fn on_click(); }
  class Node { field item, next; fn init(item, next) { this.item = item; this.next = next; } }
  class List {
    field head;
    fn add(x) { this.head = new Node(x, this.head); }
    fn run() { var n = this.head; while n { n.item.run(); n = n.next; } }
  }
  `

const buttons = `
  class Button implements Click {
    field tasks;
    fn init() { this.tasks = new List(); }
    fn listen(t) { this.tasks.add(t); }
    fn on_click() { this.tasks.run(); }
  }
  fn button(t) { var b = new Button(); b.listen(t); return b; }
  `

// Reviews an app that has the three tasks, along with this code.
pub fn expect_report(code: Str, exit_code: u8, report: Str, ui: Str = "") {
  with_tool(() => {
    write_file("tasks.app", tasks)
    write_file("ui.app", ui)
    write_file("main.app", code)
    expect run_command("tasks.app ui.app main.app") == CommandResult { exit_code, stdout: report }
  })
}

test "a task that only passes through nested helper methods isn't run" with scenarios {
  code = `
    declare camera;
    fn checked(x) { return x; }
    class Util {
      fn same(x) { return x; }
      fn wrap(x) { return this.same(x); }
      fn check(x) { return checked(x); }
    }
    entry fn main() {
      var u = new Util();
      u.wrap(new Scan()).run();
      u.wrap(new Invite());
      u.check(new Scan()).run();
      u.check(new Invite());
    }
    `
  expect_report(code, 0, only_camera)
}

test "buttons from a factory method don't share their tasks" with scenarios {
  code = `
    declare camera;
    interface Click { fn on_click(); }
    class Button { field task; fn init(t) { this.task = t; } fn on_click() { this.task.run(); } }
    class Ui { fn button(t) { return new Button(t); } }
    entry fn main() {
      var ui = new Ui();
      register ui.button(new Scan()) as Click;
      ui.button(new Invite());
    }
    `
  expect_report(code, 0, only_camera)
}

test "buttons from a factory don't share the listeners in their lists" with scenarios {
  code = `
    declare camera;
    entry fn main() {
      register button(new Scan()) as Click;
      button(new Invite());
    }
    `
  expect_report(code, 0, only_camera, ui: "{lists}\n{buttons}")
}

test "a feature that only an unregistered button would use is unreached" with scenarios {
  code = `
    declare camera, contacts;
    class Ui { fn button(t) { var b = new Button(); b.listen(t); return b; } }
    entry fn main() {
      var ui = new Ui();
      register ui.button(new Scan()) as Click;
      ui.button(new Invite());
    }
    `
  report = """
    ok: camera is declared and reached
    unreached: contacts
      main.app:1:17: declared here, but no entry point leads to a use
    The declaration doesn't match the code.

    """
  expect_report(code, 1, report, ui: "{lists}\n{buttons}")
}

test "the path goes through the button that was given the task" with scenarios {
  code = `
    declare camera;
    entry fn main() {
      register button(new Scan()) as Click;
      register button(new Invite()) as Click;
    }
    `
  report = """
    ok: camera is declared and reached
    undeclared: contacts
      main.app:2:10: entry point main
      main.app:4:3: registers Button.on_click on the Button from ui.app:14:28
      ui.app:12:30: calls List.run on the List from ui.app:10:32
      ui.app:6:50: calls Invite.run on the Invite from main.app:4:23
      tasks.app:2:27: uses contacts
    The declaration doesn't match the code.

    """
  expect_report(code, 1, report, ui: "{lists}\n{buttons}")
}

test "widgets don't share the listeners in their event buses" with scenarios {
  code = `
    declare camera;
    class Bus {
      field tasks;
      fn init() { this.tasks = new List(); }
      fn on(t) { this.tasks.add(t); }
      fn emit() { this.tasks.run(); }
    }
    class Widget implements Click {
      field bus;
      fn init() { this.bus = new Bus(); }
      fn listen(t) { this.bus.on(t); }
      fn on_click() { this.bus.emit(); }
    }
    entry fn main() {
      var scan = new Widget();
      scan.listen(new Scan());
      register scan as Click;
      var invite = new Widget();
      invite.listen(new Invite());
    }
    `
  expect_report(code, 0, only_camera, ui: lists)
}

test "a task that recursive code stores is still found" with scenarios {
  code = `
    declare camera;
    class Ui {
      field last;
      fn keep(t) { this.last = t; return t; }
      fn again(t) { if t { return this.again(t); } return this.keep(t); }
      fn wrap(t) { return this.again(t); }
    }
    entry fn main() {
      var ui = new Ui();
      new Scan().run();
      ui.wrap(new Invite());
      ui.last.run();
    }
    `
  report = """
    ok: camera is declared and reached
    undeclared: contacts
      main.app:8:10: entry point main
      main.app:12:11: calls Invite.run on the Invite from main.app:11:15
      tasks.app:2:27: uses contacts
    The declaration doesn't match the code.

    """
  expect_report(code, 1, report)
}

test "mixing up can pass an app that declares features which no run uses" with scenarios {
  code = `
    declare camera, contacts, location;
    fn one(x) { return two(x); }
    fn two(x) { return three(x); }
    fn three(x) { return four(x); }
    fn four(x) { return x; }
    fn retry(x) { if 1 { return retry(x); } return x; }
    entry fn main() {
      one(new Scan()).run();
      one(new Invite());
      retry(new Scan()).run();
      retry(new Track());
    }
    `
  report = """
    ok: camera is declared and reached
    ok: contacts is declared and reached
    ok: location is declared and reached
    The declaration matches the code.

    """
  expect_report(code, 0, report)
}

// The frames that hold more than any one of the model's frames does.
pub fn mixed_up(app: App, facts: Facts, rule: plain_keeping_apart.Rule) -> List<Frame> {
  var found = Map<Frame, plain_keeping_apart.Holdings>()
  for slot in facts.slots {
    :local(frame, variable) = slot else continue
    for object in facts.objects_in(slot) {
      found.get_or_insert(frame, Set()).add((variable, object.allocation))
    }
  }

  allowed = plain_keeping_apart.holdings_by_frame(app, rule)
  found.keys().filter(frame => not allowed.any(holdings => holdings.has_all(found[frame])))
}

test "invocations and objects that differ in their three nearest calls aren't mixed up" (
  seed: u64,
) {
  app = lower_text(layered_apps.write(seed))
  expect mixed_up(app, solver.solve(app), :nearest_calls(Set())) == []
}

test "invocations and objects that have different owners aren't mixed up" (seed: u64) {
  app = lower_text(layered_apps.write(seed))
  expect mixed_up(app, solver.solve(app), :owners(Set())) == []
}
