// The command line and the exit codes. Other files test the rest of the command, and share the
// helpers here, which run the real main on a simulated machine.
import random
import server/scenarios { CommandResult, run_command, start_command, write_file }

pub const scanner: [u8] = embed "../examples/scanner.app"

pub const only_camera = "ok: camera is declared and reached\nThe declaration matches the code.\n"

pub fn with_tool(scene: fn()) {
  scenarios.run(main, autostart: false, () => {
    write_file("scanner.app", scanner)
    scene()
  })
}

pub fn no_verdict(message: Str) -> CommandResult {
  CommandResult { exit_code: 2, stderr: "reach: {message}\n" }
}

test "the example has an undeclared feature and an unreached one" with scenarios {
  report = """
    ok: camera is declared and reached
    unreached: contacts
      scanner.app:2:17: declared here, but no entry point leads to a use
    undeclared: location
      scanner.app:30:10: entry point main
      scanner.app:33:3: calls show_button
      scanner.app:27:3: registers Button.on_click on the Button from scanner.app:27:16
      scanner.app:11:29: calls Analytics.run on the Analytics from scanner.app:33:19
      scanner.app:19:14: uses location
    The declaration doesn't match the code.

    """
  with_tool(() => {
    expect run_command("scanner.app") == CommandResult { exit_code: 1, stdout: report }
  })
}

test "an app may be spread over files, and either kind of mismatch fails it" with scenarios {
  with_tool(() => {
    write_file("code", "entry fn main() \{ use camera; }")
    write_file("manifest", "declare camera;")
    write_file("extra", "declare location;")
    expect run_command("code manifest") == CommandResult {
      stdout: "ok: camera is declared and reached\nThe declaration matches the code.\n",
    }

    undeclared = run_command("code")
    expect undeclared.exit_code == 1 and undeclared.stdout.contains("code:1:19: uses camera")
    unreached = run_command("manifest code extra")
    expect unreached.exit_code == 1 and unreached.stdout.contains("extra:1:9: declared here")
  })
}

test "a file that's named like an option doesn't get its app passed" with scenarios {
  name = each("--help", "-h", "--details", "--uses", "--")
  with_tool(() => {
    write_file("./{name}", "entry fn spy() \{ use camera; }")
    write_file("main.app", "entry fn main() \{}")

    // This is what a shell makes of `reach *`.
    expect run_command("{name} main.app") == no_verdict(
      "the file `{name}` would be taken for an option. Put `--` before the files, or name them from another folder"
    )
  })
}

test "after `--`, a file that's named like an option is reviewed" with scenarios {
  report = """
    undeclared: location
      --help:1:10: entry point spy
      --help:1:18: uses location
    The declaration doesn't match the code.

    """
  with_tool(() => {
    write_file("./--help", "entry fn spy() \{ use location; }\n")
    write_file("main.app", "entry fn main() \{}\n")
    expect run_command("-- --help main.app") == CommandResult { exit_code: 1, stdout: report }
  })
}

test "the help is given only when it's all that was asked for" with scenarios {
  with_tool(() => {
    help = run_command("--help")
    expect help.exit_code == 0 and help.stdout.starts_with("usage: reach")
    expect run_command("-h") == help
    expect run_command(each("-hh", "-hh scanner.app", "scanner.app --help"))
      == no_verdict("for help, give --help or -h alone")
  })
}

test "each option in the help is one that a file may not be taken for" with scenarios {
  with_tool(() => {
    words = run_command("--help").stdout.replace(",", " ").words().map(word => copy word)
    expect (words.filter(word => word.starts_with("-")) + ["--"]).sorted() == option_names
  })
}

// Names that an app's author could choose, made of the pieces that a command line gives a meaning.
fn draw_file_name(edit rng: random.Rng) -> Text {
  dashes = ["", "-", "--", "--"][rng.below(4)]
  word = ["", "h", "hh", "help", "details", "uses", "version", "x"][rng.below(8)]
  value = if dashes.is_empty() { "" } else { "=1" }  // `run_command` takes x=1 for a variable.
  name = "{dashes}{word}{["", "", "", value, ".app"][rng.below(5)]}"
  if name is "" | "-" { "main" } else { name }
}

test "whatever its files are named, an app gets its own verdict or none" (seed: u64)
    with scenarios {
  var rng = random.new(seed)
  names = Set.of(List.filled_by(1 + rng.below(4), _ => draw_file_name(edit rng))).keys().sorted()
  spy = rng.below(names.size)
  with_tool(() => {
    for i, name in names {
      write_file("./{name}", "entry fn f{i}() \{ {if i == spy { "use camera;" } else { "" }} }")
    }

    // After `--`, every file is read.
    reviewed = run_command("-- {names.join(" ")}")
    expect reviewed.exit_code == 1 and reviewed.stdout.contains("\n  {names[spy]}:1:17: uses")

    run = run_command(names.join(" "))
    expect run == reviewed or (run.exit_code == 2 and run.stdout.is_empty())
    if not names.any(name => name.starts_with("-")) { expect run == reviewed }
  })
}

test "a report that can't be written isn't a verdict" with scenarios {
  with_tool(() => {
    process = start_command("scanner.app")
    process.close_output()
    expect process.wait_for_exit(1m) == 2
  })
}
