// Apps that are broken, or could disguise their code, and so get no verdict.
import server/scenarios { CommandResult, run_command, write_file }
import ./main { no_verdict, scanner, with_tool }

test "an app that can't be read in full gets no verdict" with scenarios {
  with_tool(() => {
    write_file("cut", "\nfn helper() \{ use cam")
    write_file("unlinked", "fn helper() \{ library(); }")
    write_file("binary", [u8(0xff), 0xfe])
    write_file("empty", "")
    expect run_command("scanner.app cut")
      == no_verdict("cut:2:19: expected a feature (camera, contacts, location), but found `cam`")
    expect run_command("scanner.app unlinked")
      == no_verdict("unlinked:1:15: there's no function named `library`")
    expect run_command("scanner.app missing") == no_verdict(`"missing": no such file or folder`)
    expect run_command("scanner.app binary") == no_verdict(`"binary": it isn't UTF-8 text`)
    expect run_command("empty") == no_verdict("the app has no `entry fn`")
    expect run_command("").exit_code == 2
  })
}

test "an unknown name is a mistake even after a `return` in unreached code" with scenarios {
  app = `
    declare camera;
    entry fn main() { use camera; }
    fn unused() { return; upload(); }
    `
  with_tool(() => {
    write_file("main.app", app)
    expect run_command("main.app")
      == no_verdict("main.app:3:23: there's no function named `upload`")
  })
}

// Changes one byte of the example, or cuts it off there.
test "a damaged app gets a verdict or an error" (position: u16, new_byte: u8?) with scenarios {
  var damaged = copy scanner
  index = Int(position) % damaged.size
  if new_byte is some(byte) { damaged[index] = byte } else { damaged.truncate(index) }
  with_tool(() => {
    write_file("damaged", damaged)
    run = run_command("damaged")
    if run.exit_code == 2 {
      expect run.stdout.is_empty() and run.stderr.starts_with("reach: ")
    } else {
      verdict = if run.exit_code == 0 { "matches" } else { "doesn't match" }
      expect run.exit_code <= 1 and run.stdout.ends_with("The declaration {verdict} the code.\n")
    }
  })
}

test "an app whose comment or string could disguise code gets no verdict" with scenarios {
  with_tool(() => {
    write_file("main.app", "entry fn main() \{\n  // note\u{2028}use camera;\n}\n")
    expect run_command("main.app") == no_verdict("main.app:2:10: unexpected character U+2028")

    write_file("main.app", "entry fn main() \{}\n")
    write_file("lib.app", "fn unused() \{\n  var s = \"é\\\u{202e}b\";\n}\n")
    expect run_command("main.app lib.app")
      == no_verdict("lib.app:2:14: unexpected character U+202E")

    write_file("main.app", "declare camera;\nentry fn main() \{\n  use camera; // \u{1b}[2K\n}\n")
    expect run_command("main.app") == no_verdict("main.app:3:18: unexpected character U+001B")
  })
}

type Disguise = Int
  where it is 0..=8 | 0xb | 0xc | 0xe..=0x1f | 0x7f..=0x9f | 0x2028..=0x202e | 0x2066..=0x2069

test "a disguising character is refused at its own place, anywhere in an app" (code: Disguise)
    with scenarios {
  lines: List<Text> = [
    `// A "note", in κάμερα.`,
    `fn unused() { return "é \" // \\"; "dead"; } //`,
    "",
    `entry fn main() { use camera; } // the end`,
  ]

  line_end = each("\n", "\r\n")
  with_tool(() => {
    write_file("manifest", "declare camera;")
    write_file("app", lines.join(line_end))
    expect run_command("manifest app").exit_code == 0

    for i, line in lines {
      for at in 0..=line.size {
        if not line.is_boundary(at) { continue }

        // Half of a `//` would be an earlier mistake.
        if line[..at].ends_with("/") and line[at..].starts_with("/") { continue }

        var changed = copy lines
        changed[i].insert(at, "{Char.of(u32(code)) else panic("it's a character")}")
        write_file("app", changed.join(line_end))
        expect run_command("manifest app") == no_verdict(
          "app:{i + 1}:{line[..at].char_count() + 1}: unexpected character U+{code.hex(4).upper_ascii()}"
        )
      }
    }
  })
}

test "comments and strings may have the text that translations need" with scenarios {
  comment = "// café\tκάμερα שלום\u{200f} \u{200e}👩\u{200d}💻"
  app = "entry fn main() \{\n  {comment}\n  var s = \"é\tשלום\u{200f}\"; use camera;\n}\n"
  report = """
    undeclared: camera
      main.app:1:10: entry point main
      main.app:3:22: uses camera
    The declaration doesn't match the code.

    """
  with_tool(() => {
    write_file("main.app", app)
    expect run_command("main.app") == CommandResult { exit_code: 1, stdout: report }
  })
}
