// These tests run the real main on a simulated machine.
import server/scenarios { CommandResult, run_command, start_command, write_file }

const scanner: [u8] = embed "../examples/scanner.app"

fn with_tool(scene: fn()) {
  scenarios.run(main, autostart: false, () => {
    write_file("scanner.app", scanner)
    scene()
  })
}

fn no_verdict(message: Str) -> CommandResult {
  CommandResult { exit_code: 2, stderr: "reach: {message}\n" }
}

test "the example has an undeclared feature and an unreached one" with scenarios {
  report = """
    ok: camera is declared and reached
    unreached: contacts
      scanner.app:2:17: declared here, but no entry point leads to a use
    undeclared: location
      scanner.app:30:10: entry point main
      scanner.app:33:3: calls show_button
      scanner.app:27:3: registers Button.on_click on the Button from scanner.app:27:16
      scanner.app:11:29: calls Analytics.run on the Analytics from scanner.app:33:19
      scanner.app:19:14: uses location
    The declaration doesn't match the code.

    """
  with_tool(() => {
    expect run_command("scanner.app") == CommandResult { exit_code: 1, stdout: report }
  })
}

test "--details lists what's held and called in the code that's reached" with scenarios {
  app = `
    global last, unset;
    class A { fn run() {} }
    class B { fn run() {} }
    fn perform(task) { task.run(); last = task; }
    fn dead() { perform(new B()); }
    entry fn main() {
      var x = new A();
      perform(x);
      perform(x);
      x = new B();
      x.run();
      var text = "no object";
    }
    `
  report = """
    globals
      last may hold the A from app:7:15
    perform at app:4:4
      task may hold the A from app:7:15
      app:4:25: calls A.run on the A from app:7:15
    main at app:6:10
      x may hold the A from app:7:15
      x may hold the B from app:10:11
      app:8:3: calls perform
      app:9:3: calls perform
      app:11:5: calls B.run on the B from app:10:11
    A.run at app:2:14
    B.run at app:3:14

    The declaration matches the code.

    """
  with_tool(() => {
    write_file("app", app)
    expect run_command("--details app") == CommandResult { stdout: report }
  })
}

test "an app may be spread over files, and either kind of mismatch fails it" with scenarios {
  with_tool(() => {
    write_file("code", "entry fn main() \{ use camera; }")
    write_file("manifest", "declare camera;")
    write_file("extra", "declare location;")
    expect run_command("code manifest") == CommandResult {
      stdout: "ok: camera is declared and reached\nThe declaration matches the code.\n",
    }

    undeclared = run_command("code")
    expect undeclared.exit_code == 1 and undeclared.stdout.contains("code:1:19: uses camera")
    unreached = run_command("manifest code extra")
    expect unreached.exit_code == 1 and unreached.stdout.contains("extra:1:9: declared here")
  })
}

test "an app that can't be read in full gets no verdict" with scenarios {
  with_tool(() => {
    write_file("cut", "\nfn helper() \{ use cam")
    write_file("unlinked", "fn helper() \{ library(); }")
    write_file("binary", [u8(0xff), 0xfe])
    write_file("empty", "")
    expect run_command("scanner.app cut")
      == no_verdict("cut:2:19: expected a feature (camera, contacts, location), but found `cam`")
    expect run_command("scanner.app unlinked")
      == no_verdict("unlinked:1:15: there's no function named `library`")
    expect run_command("scanner.app missing") == no_verdict(`"missing": no such file or folder`)
    expect run_command("scanner.app binary") == no_verdict(`"binary": it isn't UTF-8 text`)
    expect run_command("empty") == no_verdict("the app has no `entry fn`")
    expect run_command("").exit_code == 2
  })
}

test "a report that can't be written isn't a verdict" with scenarios {
  with_tool(() => {
    process = start_command("scanner.app")
    process.close_output()
    expect process.wait_for_exit(1m) == 2
  })
}

// Changes one byte of the example, or cuts it off there.
test "a damaged app gets a verdict or an error" (position: u16, new_byte: u8?) with scenarios {
  var damaged = copy scanner
  index = Int(position) % damaged.size
  if new_byte is some(byte) { damaged[index] = byte } else { damaged.truncate(index) }
  with_tool(() => {
    write_file("damaged", damaged)
    run = run_command("damaged")
    if run.exit_code == 2 {
      expect run.stdout.is_empty() and run.stderr.starts_with("reach: ")
    } else {
      verdict = if run.exit_code == 0 { "matches" } else { "doesn't match" }
      expect run.exit_code <= 1 and run.stdout.ends_with("The declaration {verdict} the code.\n")
    }
  })
}
