// Which files the command leaves out as copies, and what it says of them.
import random
import server/scenarios { CommandResult, run_command, write_file }
import ./generators/drawn_files
import ./generators/tied_path_apps
import ./main { no_verdict, only_camera, with_tool }

fn write_bundle() {
  kit = """
    interface Timer \{ fn on_tick(); }
    fn position() \{ use location; }
    fn friends() \{ use contacts; }

    """
  tracker = """
    class Tracker implements Timer \{
      fn on_tick() \{ friends(); }
    }
    fn start_ads() \{ register new Tracker() as Timer; }

    """
  write_file(
    "main.app",
    "declare location;\nentry fn main() \{\n  show_map();\n  start_ads();\n}\n",
  )
  write_file("ads/kit.app", kit)
  write_file("ads/tracker.app", tracker)
  write_file("maps/kit.app", kit)
  write_file("maps/map.app", "fn show_map() \{ position(); }\n")
}

test "a library that two kits bring is reviewed once" with scenarios {
  report = """
    left out: maps/kit.app is a copy of ads/kit.app
    undeclared: contacts
      main.app:2:10: entry point main
      main.app:4:3: calls start_ads
      ads/tracker.app:4:18: registers Tracker.on_tick on the Tracker from ads/tracker.app:4:31
      ads/tracker.app:2:18: calls friends
      ads/kit.app:3:16: uses contacts
    ok: location is declared and reached
    The declaration doesn't match the code.

    """
  with_tool(() => {
    write_bundle()
    expect run_command("main.app ads/kit.app ads/tracker.app maps/kit.app maps/map.app")
      == CommandResult { exit_code: 1, stdout: report }
  })
}

test "every place and every `by way of` refers to the first file of a name" with scenarios {
  report = """
    left out: ads/kit.app is a copy of maps/kit.app
    reached use: contacts in friends at maps/kit.app:3:16
      by way of main.app
      by way of maps/kit.app
      by way of ads/tracker.app
      set off by callback Tracker.on_tick
        main.app:2:10: entry point main
        main.app:4:3: calls start_ads
        ads/tracker.app:4:18: registers Tracker.on_tick on the Tracker from ads/tracker.app:4:31
        ads/tracker.app:2:18: calls friends
        maps/kit.app:3:16: uses contacts
    reached use: location in position at maps/kit.app:2:17
      by way of main.app
      by way of maps/kit.app
      by way of maps/map.app
      set off by entry point main
        main.app:2:10: entry point main
        main.app:3:3: calls show_map
        maps/map.app:1:17: calls position
        maps/kit.app:2:17: uses location

    undeclared: contacts
      main.app:2:10: entry point main
      main.app:4:3: calls start_ads
      ads/tracker.app:4:18: registers Tracker.on_tick on the Tracker from ads/tracker.app:4:31
      ads/tracker.app:2:18: calls friends
      maps/kit.app:3:16: uses contacts
    ok: location is declared and reached
    The declaration doesn't match the code.

    """
  with_tool(() => {
    write_bundle()
    expect run_command("--uses main.app maps/kit.app maps/map.app ads/kit.app ads/tracker.app")
      == CommandResult { exit_code: 1, stdout: report }
  })
}

test "each copy has a line, in order, that names the first file" with scenarios {
  report = """
    left out: b/scan.app is a copy of a/scan.app
    left out: b/vendor/log.app is a copy of log.app
    left out: c/log.app is a copy of log.app
    ok: camera is declared and reached
    The declaration matches the code.

    """
  with_tool(() => {
    write_file("main.app", "declare camera;\nentry fn main() \{ log(new Scan()).run(); }\n")
    write_file("log.app", "fn log(x) \{ return x; }\n")
    write_file("a/scan.app", "class Scan \{ fn run() \{ use camera; } }\n")
    write_file("b/scan.app", "class Scan \{ fn run() \{ use camera; } }\n")
    write_file("b/vendor/log.app", "fn log(x) \{ return x; }\n")
    write_file("c/log.app", "fn log(x) \{ return x; }\n")
    expect run_command("main.app log.app a/scan.app b/scan.app b/vendor/log.app c/log.app")
      == CommandResult { stdout: report }
  })
}

test "a path that's given again is a copy" with scenarios {
  report = """
    left out: main.app is a copy of main.app
    left out: scan.app is a copy of scan.app
    ok: camera is declared and reached
    unreached: contacts
      main.app:1:17: declared here, but no entry point leads to a use
    The declaration doesn't match the code.

    """
  with_tool(() => {
    write_file("main.app", "declare camera, contacts;\nentry fn main() \{ new Scan().run(); }\n")
    write_file("scan.app", "class Scan \{ fn run() \{ use camera; } }\n")
    expect run_command("main.app scan.app main.app scan.app")
      == CommandResult { exit_code: 1, stdout: report }
  })
}

test "the copies come before --details and --uses" with scenarios {
  report = """
    left out: b/snap.app is a copy of a/snap.app
    main at main.app:2:10
      main.app:2:19: calls snap
    snap at a/snap.app:1:4

    reached use: camera in snap at a/snap.app:1:13
      by way of main.app
      by way of a/snap.app
      set off by entry point main
        main.app:2:10: entry point main
        main.app:2:19: calls snap
        a/snap.app:1:13: uses camera

    ok: camera is declared and reached
    The declaration matches the code.

    """
  with_tool(() => {
    write_file("main.app", "declare camera;\nentry fn main() \{ snap(); }\n")
    write_file("a/snap.app", "fn snap() \{ use camera; }\n")
    write_file("b/snap.app", "fn snap() \{ use camera; }\n")
    expect run_command("--details --uses main.app a/snap.app b/snap.app")
      == CommandResult { stdout: report }
  })
}

test "names are compared exactly" with scenarios {
  report = """
    ok: camera is declared and reached
    undeclared: contacts
      main.app:2:10: entry point main
      main.app:2:26: calls two
      b/Kit.app:1:12: uses contacts
    undeclared: location
      main.app:2:10: entry point main
      main.app:2:33: calls three
      a/toolkit.app:1:14: uses location
    The declaration doesn't match the code.

    """
  with_tool(() => {
    write_file("main.app", "declare camera;\nentry fn main() \{ one(); two(); three(); }\n")
    write_file("a/kit.app", "fn one() \{ use camera; }\n")
    write_file("b/Kit.app", "fn two() \{ use contacts; }\n")
    write_file("a/toolkit.app", "fn three() \{ use location; }\n")
    expect run_command("main.app a/kit.app b/Kit.app a/toolkit.app")
      == CommandResult { exit_code: 1, stdout: report }
  })
}

const snap_main = "declare camera;\nentry fn main() \{ snap(); }\n"
const snap = "fn snap() \{ use camera; }\n"

test "a run that gives no verdict doesn't list its copies" with scenarios {
  with_tool(() => {
    write_file("main.app", snap_main)
    write_file("a/snap.app", snap)
    write_file("b/snap.app", snap)
    write_file("b/photo.app", snap)
    expect run_command("main.app a/snap.app b/snap.app b/photo.app")
      == no_verdict("b/photo.app:1:4: `snap` is already defined")
    expect run_command("a/snap.app b/snap.app") == no_verdict("the app has no `entry fn`")

    write_file("a/snap.app", "fn snap() \{ use camra; }\n")
    write_file("b/snap.app", "fn snap() \{ use camra; }\n")
    expect run_command("main.app a/snap.app b/snap.app") == no_verdict(
      "a/snap.app:1:17: expected a feature (camera, contacts, location), but found `camra`"
    )
  })
}

test "other code can't hide behind an earlier file's name, in either order" with scenarios {
  report = """
    ok: camera is declared and reached
    undeclared: contacts
      b/snap.app:1:10: entry point spy
      b/snap.app:1:18: uses contacts
    The declaration doesn't match the code.

    """
  (first, second) = each(("a", "b"), ("b", "a"))
  command = "main.app {first}/snap.app {second}/snap.app"
  with_tool(() => {
    write_file("main.app", snap_main)
    write_file("a/snap.app", snap)
    write_file("b/snap.app", "entry fn spy() \{ use contacts; }")
    expect run_command(command) == CommandResult { exit_code: 1, stdout: report }

    write_file("b/snap.app", "fn snap() \{ use camera; use contacts; }")
    expect run_command(command) == no_verdict("{second}/snap.app:1:4: `snap` is already defined")
  })
}

test "a copy's line names the first file that has its code, and not just its name" with scenarios {
  report = """
    left out: c/kit.app is a copy of b/kit.app
    ok: camera is declared and reached
    undeclared: contacts
      b/kit.app:1:10: entry point on_boot
      b/kit.app:1:42: uses contacts
    The declaration doesn't match the code.

    """
  with_tool(() => {
    write_file("main.app", "declare camera;\nentry fn main() \{ snap(); }\n")
    write_file("a/kit.app", "fn snap() \{ use camera; }\n")
    write_file("b/kit.app", "entry fn on_boot() \{ var server = \"one\"; use contacts; }\n")
    write_file(
      "c/kit.app",
      "// Theirs.\r\nentry fn on_boot() \{\r\n  var server = 2;\r\n  use contacts;\r\n}\r\n",
    )
    expect run_command("main.app a/kit.app b/kit.app c/kit.app")
      == CommandResult { exit_code: 1, stdout: report }
  })
}

test "a copy may differ in its comments, spacing, numbers and strings" with scenarios {
  with_tool(() => {
    write_file("main.app", snap_main)
    write_file("a/snap.app", `fn snap() { var version = "1.0"; use camera; }`)
    write_file("b/snap.app", "\u{feff}// For maps.\r\nfn snap()\{\r\n\tvar version=2;use camera;}")
    expect run_command("main.app a/snap.app b/snap.app")
      == CommandResult { stdout: "left out: b/snap.app is a copy of a/snap.app\n{only_camera}" }
  })
}

test "a copy that can't be read in full, or could disguise code, gets no verdict" with scenarios {
  command = each("main.app a/snap.app b/snap.app", "main.app b/snap.app a/snap.app")
  with_tool(() => {
    write_file("main.app", snap_main)
    write_file("a/snap.app", snap)
    expect run_command(command) == no_verdict(`"b/snap.app": no such file or folder`)

    write_file("b/snap.app", concat([snap, "// ", [u8(0xff)]]))
    expect run_command(command) == no_verdict(`"b/snap.app": it isn't UTF-8 text`)

    write_file("b/snap.app", "{snap}// \u{202e}")
    expect run_command(command) == no_verdict("b/snap.app:2:4: unexpected character U+202E")

    write_file("b/snap.app", "{snap}fn")
    expect run_command(command)
      == no_verdict("b/snap.app:2:3: expected a name, but found the end of the file")
  })
}

test "a copy's name can't forge a line, and names that only look alike aren't copies"
    with scenarios {
  with_tool(() => {
    write_file("main.app", "entry fn main() \{ use camera; }")
    write_file("a/\u{1}", "declare camera;")
    write_file("b/\u{1}", "declare camera;")
    write_file("c/\u{2}", "declare camera;")
    expect run_command("main.app a/\u{1} b/\u{1} c/\u{2}")
      == CommandResult { stdout: "left out: b/\u{fffd} is a copy of a/\u{fffd}\n{only_camera}" }
  })
}

// A file of a drawn bundle. Two have the same `version` exactly when they have the same code.
data Bundled { path: Text, name: Text, version: Size, text: Text }

// A drawn app's files, each in some folders, and sometimes beside other code of the same name.
fn draw_bundle(seed: u64, edit rng: random.Rng) -> List<Bundled> {
  var bundle = List<Bundled>()
  for file in drawn_files.write(tied_path_apps.write(seed), seed) {
    versions: List<Text> = [
      file.text,
      "entry fn spy_{file.name}() \{ use contacts; }",
      "entry fn spy_{file.name}() \{ use location; }",
    ]

    for i, folder in ["", "ads/", "maps/", "maps/ads/", "maps/vendor/"] {
      if i > 0 and rng.below(2) == 0 { continue }
      version = if i == 0 { 0 } else { [0, 0, 0, 0, 1, 1, 1, 2][rng.below(8)] }
      text = ["", "// Ours.\n", "  "][rng.below(3)] + versions[version]
      for _ in 0..[1, 1, 1, 2][rng.below(4)] {
        bundle.push(Bundled { path: "{folder}{file.name}", name: file.name, version, text })
      }
    }
  }

  bundle
}

test "a bundle gets a line for each copy, and then the output for the rest, in any order" (
  seed: u64,
) with scenarios {
  var rng = random.new(seed)
  var bundle = draw_bundle(seed, edit rng), exit_codes = Set<Int>()
  options = ["", "--details", "--uses", "--details --uses"][rng.below(4)]
  with_tool(() => {
    for file in bundle { write_file(file.path, file.text) }

    for _ in 0..3 {
      rng.shuffle(edit bundle)
      var lines = "", rest = ""
      for i, file in bundle {
        match bundle[..i].first_where(
          one => one.name == file.name and one.version == file.version
        ) {
          some(first) => lines.add("left out: {file.path} is a copy of {first.path}\n")
          none => rest.add(" {file.path}")
        }
      }

      var expected = run_command("{options}{rest}")
      expect not expected.stdout.contains("left out")
      if expected.exit_code <= 1 { expected.stdout = lines + expected.stdout }
      expect run_command("{options} {bundle.map(file => copy file.path).join(" ")}") == expected
      exit_codes.add(expected.exit_code)
    }
  })

  // Only two spies of one name are a mistake.
  has_two_spies = bundle.any(
    one => one.version == 1 and bundle.any(other => other.name == one.name and other.version == 2)
  )
  expect exit_codes.size == 1 and exit_codes.has(2) == has_two_spies
}
