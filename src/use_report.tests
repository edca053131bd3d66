// What `--uses` lists, and in what words.
import server/scenarios { CommandResult, run_command, write_file }
import ./main { only_camera, with_tool }

test "--uses gives the first reason that a use isn't reached" with scenarios {
  code = `
    declare camera;
    class Idle { fn run() { use location; } }
    class Unmade { fn run() { use contacts; } }
    fn old() { use location; new Unmade().run(); older(); }
    fn older() { use camera; return; use camera; }
    fn pick(x) {
      while x { return 0; }
      use camera;
      if x { return 1; } else { return 2; }
      use contacts;
      new Unmade();
    }
    entry fn main() { var idle = new Idle(); pick(idle); }
    `
  output = """
    unreached use: camera in older at main.app:5:14
      no reached code calls older
    unreached use: camera in older at main.app:5:34
      it comes after a return
    reached use: camera in pick at main.app:8:3
      by way of main.app
      set off by entry point main
        main.app:13:10: entry point main
        main.app:13:42: calls pick
        main.app:8:3: uses camera
    unreached use: contacts in Unmade.run at main.app:3:27
      no reached code makes a new Unmade
    unreached use: contacts in pick at main.app:10:3
      it comes after a return
    unreached use: location in Idle.run at main.app:2:25
      no reached code calls or registers Idle.run
    unreached use: location in old at main.app:4:12
      no reached code calls old

    ok: camera is declared and reached
    The declaration matches the code.

    """
  with_tool(() => {
    write_file("main.app", code)
    expect run_command("--uses main.app") == CommandResult { stdout: output }
  })
}

test "an app with no `use` gets no list" with scenarios {
  code = `
    declare camera;
    entry fn main() {}
    `
  output = """
    unreached: camera
      main.app:1:9: declared here, but no entry point leads to a use
    The declaration doesn't match the code.

    """
  with_tool(() => {
    write_file("main.app", code)
    expect run_command("--uses main.app") == CommandResult { exit_code: 1, stdout: output }
  })
}

test "--uses names the files of longer paths, but not one with a harmless callback" with scenarios {
  kit = `
    fn perform(task) { relay(task); }
    fn relay(task) { task.run(); }
    `
  ads = `
    class Banner { fn run() {} }
    entry fn on_boot() { perform(new Banner()); }
    `
  sync = `
    fn sync() { perform(new Invite()); }
    `
  code = `
    declare contacts;
    class Invite { fn run() { use contacts; } }
    entry fn on_share() { main(); }
    entry fn main() { sync(); new Invite().run(); }
    `
  output = """
    reached use: contacts in Invite.run at main.app:2:27
      by way of kit.app
      by way of sync.app
      by way of main.app
      set off by entry point on_share
        main.app:3:10: entry point on_share
        main.app:3:23: calls main
        main.app:4:40: calls Invite.run on the Invite from main.app:4:31
        main.app:2:27: uses contacts
      set off by entry point main
        main.app:4:10: entry point main
        main.app:4:40: calls Invite.run on the Invite from main.app:4:31
        main.app:2:27: uses contacts

    ok: contacts is declared and reached
    The declaration matches the code.

    """
  with_tool(() => {
    write_file("kit.app", kit)
    write_file("ads.app", ads)
    write_file("sync.app", sync)
    write_file("main.app", code)
    expect run_command("--uses kit.app ads.app sync.app main.app")
      == CommandResult { stdout: output }
  })
}

test "--uses names no screen's file for a use that's before them all" with scenarios {
  main = `
    declare camera; interface Click { fn on_click(); } entry fn main() { use camera; home(); }
    fn home() { show(); } fn show() { lay_out(); } fn lay_out() { fill(); }
    fn fill() { open0(); open1(); open2(); }
    `
  var library = ""
  for layer in 0..=4 {
    calls = if layer < 4 { List.filled_by(8, i => "l{layer + 1}_{i + 1}();").join(" ") } else { "" }
    for i in 1..=8 { library.add("\nfn l{layer}_{i}() \{ {calls} }") }
  }

  list = """
    reached use: camera in main at main.app:1:70
      by way of main.app
      set off by entry point main
        main.app:1:61: entry point main
        main.app:1:70: uses camera

    """
  with_tool(() => {
    write_file("main.app", "{main}{library}")
    for i in 0..3 {
      open = "fn open{i}() \{ register new Back{i}() as Click; l0_1(); }"
      write_file("./s{i}.app", "class Back{i} \{ fn on_click() \{ home(); } } {open}")
    }

    expect run_command("--uses main.app s0.app s1.app s2.app")
      == CommandResult { stdout: "{list}\n{only_camera}" }
  })
}

test "--uses comes after --details, and gives each use its own path" with scenarios {
  code = `
    class Map {
      fn init(x) {
        if x { use location; } else { use location; }
      }
    }
    entry fn main() { var map = new Map(null); }
    `
  output = """
    main at main.app:6:10
      map may hold the Map from main.app:6:33
      main.app:6:33: calls Map.init on the Map from main.app:6:33
    Map.init at main.app:2:6

    reached use: location in Map.init at main.app:3:12
      by way of main.app
      set off by entry point main
        main.app:6:10: entry point main
        main.app:6:33: calls Map.init on the Map from main.app:6:33
        main.app:3:12: uses location
    reached use: location in Map.init at main.app:3:35
      by way of main.app
      set off by entry point main
        main.app:6:10: entry point main
        main.app:6:33: calls Map.init on the Map from main.app:6:33
        main.app:3:35: uses location

    undeclared: location
      main.app:6:10: entry point main
      main.app:6:33: calls Map.init on the Map from main.app:6:33
      main.app:3:12: uses location
    The declaration doesn't match the code.

    """
  with_tool(() => {
    write_file("main.app", code)
    expect run_command("--uses --details main.app")
      == CommandResult { exit_code: 1, stdout: output }
  })
}

test "--uses shows the ad code that reads the location through the map's helper" with scenarios {
  code = `
    declare camera, contacts, location;

    class ShowMap { fn run() { position(); } }
    class ScanCode { fn run() { use camera; } }
    class Invite { fn run() { use contacts; } }

    entry fn main() {
      new Button(new ShowMap());
      new Button(new ScanCode());
      var invite = new Invite();
      start_ads();
    }
    `
  kit = `
    interface Clickable { fn on_click(); }
    interface Timer { fn on_tick(); }

    class Button implements Clickable {
      field task;
      fn init(task) { this.task = task; register this as Clickable; }
      fn on_click() { this.task.run(); }
    }

    fn position() { use location; }
    `
  tracker = `
    class Tracker implements Timer {
      fn on_tick() { position(); }
    }

    fn start_ads() { register new Tracker() as Timer; }
    `
  output = """
    reached use: camera in ScanCode.run at main.app:4:29
      by way of main.app
      by way of kit.app
      set off by callback Button.on_click
        main.app:7:10: entry point main
        main.app:9:7: calls Button.init on the Button from main.app:9:7
        kit.app:6:37: registers Button.on_click on the Button from main.app:9:7
        kit.app:7:29: calls ScanCode.run on the ScanCode from main.app:9:18
        main.app:4:29: uses camera
    unreached use: contacts in Invite.run at main.app:5:27
      no reached code calls or registers Invite.run
    reached use: location in position at kit.app:10:17
      by way of main.app
      by way of kit.app
      by way of ads/tracker.app
      set off by callback Button.on_click
        main.app:7:10: entry point main
        main.app:8:7: calls Button.init on the Button from main.app:8:7
        kit.app:6:37: registers Button.on_click on the Button from main.app:8:7
        kit.app:7:29: calls ShowMap.run on the ShowMap from main.app:8:18
        main.app:3:28: calls position
        kit.app:10:17: uses location
      set off by callback Tracker.on_tick
        main.app:7:10: entry point main
        main.app:11:3: calls start_ads
        ads/tracker.app:5:18: registers Tracker.on_tick on the Tracker from ads/tracker.app:5:31
        ads/tracker.app:2:18: calls position
        kit.app:10:17: uses location

    ok: camera is declared and reached
    unreached: contacts
      main.app:1:17: declared here, but no entry point leads to a use
    ok: location is declared and reached
    The declaration doesn't match the code.

    """
  with_tool(() => {
    write_file("main.app", code)
    write_file("kit.app", kit)
    write_file("ads/tracker.app", tracker)
    expect run_command("--uses main.app kit.app ads/tracker.app")
      == CommandResult { exit_code: 1, stdout: output }
  })
}
