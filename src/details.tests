// What `--details` lists, and in what order.
import server/scenarios { CommandResult, run_command, write_file }
import ./main { with_tool }

test "--details lists what's held and called in the code that's reached" with scenarios {
  app = `
    global last, unset;
    class A { fn run() {} }
    class B { fn run() {} }
    fn perform(task) { task.run(); last = task; }
    fn dead() { perform(new B()); }
    entry fn main() {
      var x = new A();
      perform(x);
      perform(x);
      x = new B();
      x.run();
      var text = "no object";
    }
    `
  report = """
    globals
      last may hold the A from app:7:15
    perform at app:4:4
      task may hold the A from app:7:15
      app:4:25: calls A.run on the A from app:7:15
    main at app:6:10
      x may hold the A from app:7:15
      x may hold the B from app:10:11
      app:8:3: calls perform
      app:9:3: calls perform
      app:11:5: calls B.run on the B from app:10:11
    A.run at app:2:14
    B.run at app:3:14

    The declaration matches the code.

    """
  with_tool(() => {
    write_file("app", app)
    expect run_command("--details app") == CommandResult { stdout: report }
  })
}

test "the receivers of one call are listed in the order of the source" with scenarios {
  app = `
    class A { fn run() { use camera; } }
    global g;
    entry fn main() { g = new A(); g = new A(); g = new A(); g.run(); }
    `
  report = """
    globals
      g may hold the A from app:3:27
      g may hold the A from app:3:40
      g may hold the A from app:3:53
    main at app:3:10
      app:3:60: calls A.run on the A from app:3:27
      app:3:60: calls A.run on the A from app:3:40
      app:3:60: calls A.run on the A from app:3:53
    A.run at app:1:14

    undeclared: camera
      app:3:10: entry point main
      app:3:60: calls A.run on the A from app:3:27
      app:1:22: uses camera
    The declaration doesn't match the code.

    """
  with_tool(() => {
    write_file("app", app)
    expect run_command("--details app") == CommandResult { exit_code: 1, stdout: report }
  })
}

test "a `new` in a method comes before a later one in a function" with scenarios {
  app = `
    class A { fn run() { use camera; } fn make() { return new A(); } }
    entry fn main() { var x = new A(); if x { x = x.make(); } x.run(); }
    `
  report = """
    main at app:2:10
      x may hold the A from app:1:59
      x may hold the A from app:2:31
      app:2:49: calls A.make on the A from app:2:31
      app:2:61: calls A.run on the A from app:1:59
      app:2:61: calls A.run on the A from app:2:31
    A.run at app:1:14
    A.make at app:1:39

    undeclared: camera
      app:2:10: entry point main
      app:2:61: calls A.run on the A from app:1:59
      app:1:22: uses camera
    The declaration doesn't match the code.

    """
  with_tool(() => {
    write_file("app", app)
    expect run_command("--details app") == CommandResult { exit_code: 1, stdout: report }
  })
}

test "members may be named like keywords, and a target may take other arguments" with scenarios {
  app = `
    declare camera;
    global last;
    interface Click { fn on_click(); }
    class Scan { fn run() { use camera; } }
    class Invite { fn run() { use contacts; } }
    class Pair { field new; fn use(first, second) { second.run(); } }
    class Button {
      fn use(task) { this.new = task; }
      fn on_click() { this.new.run(); }
    }
    entry fn main() {
      last = new Button();
      last.use(new Scan(), new Invite());
      new Pair().use(new Invite());
      register last as Click;
    }
    `
  report = """
    globals
      last may hold the Button from main.app:12:14
    main at main.app:11:10
      main.app:13:8: calls Button.use on the Button from main.app:12:14
      main.app:14:14: calls Pair.use on the Pair from main.app:14:7
      main.app:15:3: registers Button.on_click on the Button from main.app:12:14
    Scan.run at main.app:4:17
    Pair.use at main.app:6:28
      first may hold the Invite from main.app:14:22
    Button.use at main.app:8:6
      task may hold the Scan from main.app:13:16
    Button.on_click at main.app:9:6
      main.app:9:28: calls Scan.run on the Scan from main.app:13:16

    ok: camera is declared and reached
    The declaration matches the code.

    """
  with_tool(() => {
    write_file("main.app", app)
    expect run_command("--details main.app") == CommandResult { stdout: report }
  })
}
