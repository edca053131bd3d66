// Which triggers `--uses` gives a use, in what order, and with which paths.
import server/scenarios { CommandResult, run_command, write_file }
import ./main { only_camera, with_tool }

test "a callback that registers itself again is a second trigger" with scenarios {
  code = `
    declare location;
    interface Timer { fn on_tick(); }
    class Wait { fn on_tick() { register new Poll() as Timer; } }
    class Poll {
      fn on_tick() {
        use location;
        register this as Timer;
      }
    }
    entry fn main() { register new Wait() as Timer; }
    `
  output = """
    reached use: location in Poll.on_tick at main.app:6:5
      by way of main.app
      set off by callback Poll.on_tick
        main.app:10:10: entry point main
        main.app:10:19: registers Wait.on_tick on the Wait from main.app:10:32
        main.app:3:29: registers Poll.on_tick on the Poll from main.app:3:42
        main.app:6:5: uses location
      set off by callback Poll.on_tick
        main.app:10:10: entry point main
        main.app:10:19: registers Wait.on_tick on the Wait from main.app:10:32
        main.app:3:29: registers Poll.on_tick on the Poll from main.app:3:42
        main.app:7:5: registers Poll.on_tick on the Poll from main.app:3:42
        main.app:6:5: uses location

    ok: location is declared and reached
    The declaration matches the code.

    """
  with_tool(() => {
    write_file("main.app", code)
    expect run_command("--uses main.app") == CommandResult { stdout: output }
  })
}

test "triggers are in the order of their `register`, their `new` and their method" with scenarios {
  code = `
    interface Watch { fn on_stop(); fn on_start(); }
    class Lens {
      fn on_start() { snap(); }
      fn on_stop() { snap(); snap(); }
    }
    fn snap() { use camera; }
    fn watch(x) { register x as Watch; }
    entry fn main() {
      var front = new Lens();
      var back = new Lens();
      watch(back);
      watch(front);
      watch(front);
      back.on_stop();
    }
    `
  output = """
    reached use: camera in snap at main.app:6:13
      by way of main.app
      set off by entry point main
        main.app:8:10: entry point main
        main.app:14:8: calls Lens.on_stop on the Lens from main.app:10:18
        main.app:4:18: calls snap
        main.app:6:13: uses camera
      set off by callback Lens.on_start
        main.app:8:10: entry point main
        main.app:12:3: calls watch
        main.app:7:15: registers Lens.on_start on the Lens from main.app:9:19
        main.app:3:19: calls snap
        main.app:6:13: uses camera
      set off by callback Lens.on_stop
        main.app:8:10: entry point main
        main.app:12:3: calls watch
        main.app:7:15: registers Lens.on_stop on the Lens from main.app:9:19
        main.app:4:18: calls snap
        main.app:6:13: uses camera
      set off by callback Lens.on_start
        main.app:8:10: entry point main
        main.app:11:3: calls watch
        main.app:7:15: registers Lens.on_start on the Lens from main.app:10:18
        main.app:3:19: calls snap
        main.app:6:13: uses camera
      set off by callback Lens.on_stop
        main.app:8:10: entry point main
        main.app:11:3: calls watch
        main.app:7:15: registers Lens.on_stop on the Lens from main.app:10:18
        main.app:4:18: calls snap
        main.app:6:13: uses camera

    undeclared: camera
      main.app:8:10: entry point main
      main.app:14:8: calls Lens.on_stop on the Lens from main.app:10:18
      main.app:4:18: calls snap
      main.app:6:13: uses camera
    The declaration doesn't match the code.

    """
  with_tool(() => {
    write_file("main.app", code)
    expect run_command("--uses main.app") == CommandResult { exit_code: 1, stdout: output }
  })
}

const screens = `
  interface Click { fn on_click(); }
  class Scan { fn run() { use camera; } }
  class Button { field task; fn on_click() { this.task.run(); } }
  class Screen { field task; fn show() { show(this.task); } }
  fn show(task) { var button = new Button(); button.task = task; register button as Click; }
  declare camera;
  `

fn expect_button_path(code: Str, path: Str) {
  heading = """
    reached use: camera in Scan.run at ui:2:25
      by way of ui
      by way of main
      set off by callback Button.on_click

    """
  with_tool(() => {
    write_file("ui", screens)
    write_file("main", code)
    expect run_command("--uses ui main")
      == CommandResult { stdout: "{heading}{path}\n    ui:2:25: uses camera\n\n{only_camera}" }
  })
}

test "a trigger's path is the shortest as a whole, and not up to its registration" with scenarios {
  code = `
    class Slow { fn run() { new Slower().run(); } }
    class Slower { fn run() { new Scan().run(); } }
    fn later() { show(new Scan()); }
    entry fn main() { show(new Slow()); later(); }
    `
  path = """
        main:4:10: entry point main
        main:4:37: calls later
        main:3:14: calls show
        ui:5:64: registers Button.on_click on the Button from ui:5:34
        ui:3:54: calls Scan.run on the Scan from main:3:23
    """
  expect_button_path(code, path)
}

test "if a trigger's paths differ only in their receivers, the last call decides" with scenarios {
  (first, second) = each(("a", "b"), ("b", "a"))
  code = """
    entry fn main() \{
      var a = new Screen();
      var b = new Screen();
      {first}.task = new Scan();
      {second}.task = new Scan();
      if a \{ a = b; }
      a.show();
    }
    """
  path = """
        main:1:10: entry point main
        main:7:5: calls Screen.show on the Screen from main:{if first == "a" { 2 } else { 3 }}:15
        ui:4:40: calls show
        ui:5:64: registers Button.on_click on the Button from ui:5:34
        ui:3:54: calls Scan.run on the Scan from main:4:16
    """
  expect_button_path(code, path)
}
