// Which of several equally short paths the report shows.
import server/scenarios { CommandResult, run_command, write_file }
import ./main { with_tool }

test "of many calls of a function that forgets them, the path takes the first" with scenarios {
  app =
    "entry fn main() \{ a(); }\nfn b() \{ a(); use camera; }\nfn a() \{\n{"b();\n".repeat(300)}}"
  report = """
    undeclared: camera
      app:1:10: entry point main
      app:1:19: calls a
      app:4:1: calls b
      app:2:15: uses camera
    The declaration doesn't match the code.

    """
  with_tool(() => {
    write_file("app", app)
    expect run_command("app") == CommandResult { exit_code: 1, stdout: report }
  })
}

test "of the receivers that share a use of a method, the path takes the first" with scenarios {
  app = """
    class Page \{ fn show() \{ use camera; {"page.show();".repeat(10)} } }
    global page;
    entry fn a() \{ page = make(); }
    fn make() \{ return new Page(); }
    entry fn b() \{ page = new Page(); page.show(); }
    """
  report = """
    undeclared: camera
      app:5:10: entry point b
      app:5:40: calls Page.show on the Page from app:4:24
      app:1:26: uses camera
    The declaration doesn't match the code.

    """
  with_tool(() => {
    write_file("app", app)
    expect run_command("app") == CommandResult { exit_code: 1, stdout: report }
  })
}

test "an argument's call is first, and a `register` follows its interface's order" with scenarios {
  app = `
    interface Watch { fn on_stop(); fn on_start(); }
    class Lens {
      fn on_start() { use camera; }
      fn on_stop() { use camera; }
    }
    fn outer(x) { use location; }
    fn inner() { use location; use location; }
    entry fn main() {
      register new Lens() as Watch;
      outer(inner());
    }
    `
  report = """
    undeclared: camera
      main.app:8:10: entry point main
      main.app:9:3: registers Lens.on_stop on the Lens from main.app:9:16
      main.app:4:18: uses camera
    undeclared: location
      main.app:8:10: entry point main
      main.app:10:9: calls inner
      main.app:7:14: uses location
    The declaration doesn't match the code.

    """
  with_tool(() => {
    write_file("main.app", app)
    expect run_command("main.app") == CommandResult { exit_code: 1, stdout: report }
  })
}
