// Neither the order of an app's files nor the code beside it changes what's found.
import server/scenarios { CommandResult, run_command, write_file }
import ./forgetting { Patience }
import ./generators/drawn_files
import ./generators/layered_apps
import ./generators/random_apps
import ./generators/retry_apps
import ./generators/ring_apps
import ./keeping_apart { tasks }
import ./lowering { names_of }
import ./main { only_camera, with_tool }
import ./parser
import ./solver
import ./source { File }

// This has nothing to do with the tasks, but takes much work for its size.
fn busy_code() -> Text {
  var code = "entry fn busy() \{ busy0(); } fn busy4() \{}"
  for i in 0..4 { code.add("fn busy{i}() \{ {"busy{i + 1}();".repeat(15)} }") }
  code
}

test "a little recursion isn't mixed up by busy code elsewhere, in either order" with scenarios {
  honest = `
    declare camera;
    class Box { field item; }
    fn boxed(t) { var box = new Box(); box.item = t; return box; }
    fn retry(t) { if t { retry(null); } return boxed(t); }
    fn wrap(t) { return retry(t); }
    entry fn main() { wrap(new Scan()).item.run(); wrap(new Invite()); }
    `

  with_tool(() => {
    write_file("honest", "{tasks}{honest}")
    write_file("busy", busy_code())
    expect run_command(each("honest", "honest busy", "busy honest"))
      == CommandResult { stdout: only_camera }
  })
}

// The contacts are only taken to be reached if `retry` forgets the calls that led to it.
const retries = `
  declare camera;
  class Scan { fn run() { use camera; } }
  class Invite { fn run() { use contacts; } }
  class Box { field item; }
  fn boxed(t) { var box = new Box(); box.item = t; return box; }
  fn retry(t) {
    if t { retry(null); }
    if t { retry(null); }
    if t { retry(null); }
    return boxed(t);
  }
  fn wrap(t) { return retry(t); }
  entry fn main() { wrap(new Scan()).item.run(); wrap(new Invite()); }
  `

// Expects the same of an app by itself, beside busy code, and with an unused function as well.
fn expect_in_any_company(code: Str, expected: CommandResult) {
  with_tool(() => {
    write_file("main.app", code)
    write_file("busy.app", busy_code())
    write_file("unused.app", "fn unused(x) \{ {"x = x{".item".repeat(10)};".repeat(120)} }")
    for files in ["main.app", "main.app busy.app", "busy.app main.app"] {
      expect run_command(files) == expected
      expect run_command("{files} unused.app") == expected
    }
  })
}

test "an honest app matches, with or without busy and unused code" with scenarios {
  expect_in_any_company(retries, CommandResult { stdout: only_camera })
}

test "busy code doesn't hide that a declared feature is unreached" with scenarios {
  report = """
    ok: camera is declared and reached
    unreached: contacts
      main.app:1:17: declared here, but no entry point leads to a use
    The declaration doesn't match the code.

    """
  code = retries.replace("declare camera;", "declare camera, contacts;")
  expect_in_any_company(code, CommandResult { exit_code: 1, stdout: report })
}

test "a task that's run after recursion has the same path beside busy code" with scenarios {
  report = """
    ok: camera is declared and reached
    undeclared: contacts
      main.app:13:10: entry point main
      main.app:13:72: calls Invite.run on the Invite from main.app:13:57
      main.app:3:27: uses contacts
    The declaration doesn't match the code.

    """
  code = retries.replace("wrap(new Invite());", "wrap(new Invite()).item.run();")
  expect_in_any_company(code, CommandResult { exit_code: 1, stdout: report })
}

type Generator = retries | layered | random | ring

fn Generator.write(self, seed: u64) -> Text {
  match self {
    :retries => retry_apps.write(seed)
    :layered => layered_apps.write_with_knot(seed)
    :random => random_apps.write(seed, size: 2)
    :ring => ring_apps.write(seed, most_stages: 6)
  }
}

// Leaves out what `--details` says of the code in other.app, which may have the only globals.
fn without_other_app(run: CommandResult) -> CommandResult {
  lines = run.stdout.lines().filter(line => line != "globals" and not line.contains("other.app:"))
  CommandResult { ..run, stdout: lines.join("\n") }
}

test "unreached or unrelated code changes nothing that's said of an app" (seed: u64)
    with scenarios {
  kind = each(Generator.all)

  // Busy code is slow, so it goes with the apps in which forgetting shows most.
  busy = if kind is :retries { busy_code() } else { "" }
  all_files =
    ["other.app ui unused.app lib main", "unused.app ui lib other.app main"][Int(seed % 2)]
  with_tool(() => {
    for file in drawn_files.write(kind.write(seed), seed) { write_file("./{file.name}", file.text) }
    write_file("unused.app", drawn_files.unreached(kind.write(seed +% 1)))
    write_file("other.app", drawn_files.unrelated(kind.write(seed +% 2)) + busy)

    alone = run_command("--details ui lib main")
    expect alone.exit_code <= 1
    expect run_command("--details ui unused.app lib main") == alone
    expect without_other_app(run_command("--details {all_files}")) == without_other_app(alone)
  })
}

// Leaves out the uses in unused.app, which have two lines each, and any empty line.
fn without_unused(run: CommandResult) -> CommandResult {
  var lines = run.stdout.lines().filter(line => not line.is_empty())
  while lines.find_where(
    line => line.starts_with("unreached use:") and line.contains(" unused.app:")
  ) is some(at) {
    lines.remove_range(at, at + 2)
  }

  CommandResult { ..run, stdout: lines.join("\n") }
}

test "unreached or unrelated code changes nothing that's said of an app's uses" (seed: u64)
    with scenarios {
  kind = each(Generator.retries, Generator.layered)
  with_tool(() => {
    for file in drawn_files.write(kind.write(seed), seed) { write_file("./{file.name}", file.text) }
    write_file("unused.app", drawn_files.unreached(kind.write(seed +% 1)))
    write_file("other.app", drawn_files.unrelated(kind.write(seed +% 2)))

    alone = run_command("--uses ui lib main")
    expect alone.exit_code <= 1
    expect without_unused(run_command("--uses other.app ui unused.app lib main"))
      == without_unused(alone)
  })
}

// What the analysis finds, in words that don't depend on where anything is written.
fn outline(files: [File], patience: Patience) -> (Set<Text>, Set<(Text, Text)>, Size) {
  app = lowering.lower(parser.parse(files))
  facts = solver.solve(app, patience)
  (
    names_of(app, facts.forgetful.costly),
    Set.of(
      facts.edges.map(
        edge => (
          copy app.routines[edge.caller.routine].name,
          copy app.routines[edge.callee.routine].name,
        )
      )
    ),
    facts.edges.size,
  )
}

test "what's forgotten and found doesn't depend on the order of the files" (seed: u64) {
  text = each(
    random_apps.write(seed),
    layered_apps.write_with_knot(seed),
    ring_apps.write(seed, most_stages: 6),
  )
  files = drawn_files.write(text, seed)
  patience = Patience { chains: each(0, 8, Patience {}.chains), first_look: Size(1 + seed % 1000) }

  expect outline(files, patience) == outline(files.reversed(), patience)
}
