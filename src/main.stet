// reach [--details] [--uses] FILE...
//
// Reads an app, and reports where the device features that it reaches differ from its declaration.
import cli
import io
import printf
import system
import ./copies { Given }
import ./details
import ./lowering
import ./parser
import ./report
import ./review
import ./solver
import ./source { File }
import ./use_list
import ./use_report

// Compares the device features that an app can reach with those that it declares. Exits with 0 if
// they match, with 1 if they don't, and with 2 if there's no verdict.
data Options {
  files: Files,   // the app's source files
  details: Bool,  // first list what each variable may hold, and the targets of each call
  uses: Bool,     // list every use of a feature, and what sets it off
}

type Files = List<cli.File> where it.size > 0

Options is cli.Cli { files as "FILE" }

// The limits in package.stet list these too, so that files with these names can be looked for.
const option_names: List<Text> = ["--", "--details", "--help", "--uses", "-h"]

const exit_match: u8 = 0
const exit_mismatch: u8 = 1
const exit_no_verdict: u8 = 2

fn main() -> u8 {
  // An app that can't be read in full gets an error, and no report.
  claim before io.write_stdout(_) {
    read_file never failed and parser.parse returned _ and lowering.lower returned _
  }

  claim if read_file failed _ or parser.parse failed _ or lowering.lower failed _ { result == 2 }

  // Unless the command line is just a request for help, 0 and 1 mean that the report was written,
  // and say whether the findings match.
  claim result == 2
    or asks_only_for_help returned true
    or (io.write_stdout returned _ and any review.review(_, _) returned findings {
      result == if review.is_match(findings) { 0 } else { 1 }
    })

  // The findings are for the app that was parsed, which has an entry point, and for its own facts.
  claim before review.review(reviewed, reviewed_facts) {
    not reviewed.entry_points.is_empty()
      and (any parser.parse(_) returned parsed {
        any lowering.lower(program) returned lowered {
          identical(program, parsed) and identical(reviewed, lowered)
        }
      })
      and any solver.solve(solved, _) returned found {
        identical(solved, reviewed) and identical(reviewed_facts, found)
      }
  }

  // The list of uses is for the same app and facts.
  claim before use_list.list(listed, listed_facts) {
    any review.review(reviewed, reviewed_facts) returned _ {
      identical(listed, reviewed) and identical(listed_facts, reviewed_facts)
    }
  }

  // Each file on the command line is parsed, or else left out as a copy.
  claim before parser.parse(parsed_files) {
    any cli.read<Options>(_, _, _, _, _) returned chosen {
      any copies.leave_out(_) returned sorted {
        identical(parsed_files, sorted.reviewed)
          and parsed_files.size + sorted.left_out.size == chosen.files.size
      }
    }
  }

  // The output begins with the lines for those copies.
  claim before io.write_stdout(written) {
    any copies.leave_out(_) returned sorted {
      written.starts_with(copies.describe(sorted.left_out))
    }
  }

  arguments = Env.args().map(argument => copy Str(argument))
  refuse_files_as_options(arguments) catch e { return give_up("{e}") }
  options = cli.read<Options>("reach", prints_help: false) catch e {
    if e.reason is not :help or asks_only_for_help(arguments) { return cli.report(e) }
    return give_up("for help, give --help or -h alone")
  }

  given = read_files(options.files) catch e { return give_up("{e}") }
  bundle = copies.leave_out(given)
  files = bundle.reviewed
  app = lowering.lower(parser.parse(files)) catch e {
    return give_up("{e.at.describe(files)}: {e.message}")
  }

  // Such an app would reach nothing, and pass, when the likely cause is a file that was left out.
  if app.entry_points.is_empty() { return give_up("the app has no `entry fn`") }

  facts = solver.solve(app)
  findings = review.review(app, facts)
  var output = copies.describe(bundle.left_out)
  if options.details { output.add(details.describe(app, files, facts)) }
  if options.uses {
    output.add(use_report.describe(app, files, use_list.list(app, facts)))
  }

  output.add(report.findings(app, files, findings))
  io.write_stdout(output) catch e { return give_up("the report is incomplete: {e}") }

  if review.is_match(findings) { exit_match } else { exit_mismatch }
}

// An app's author chose its file names. In `reach *`, one such as --details would be left out of
// the review, and --help would end it with the exit code of a match.
fn refuse_files_as_options(arguments: [Text]) {
  options_end = (arguments.find("--") else arguments.size - 1) + 1
  for option in option_names {
    is_only_option =
      arguments[..options_end].has(option) and not arguments[options_end..].has(option)
    if is_only_option and io.exists("./{option}") { fail FileAsOption { name: option } }
  }
}

// Any other command line that asks for it, such as `-hh main.app`, may be a list of files.
fn asks_only_for_help(arguments: [Text]) -> Bool { arguments is ["--help" | "-h"] }

type FileAsOption { name: Text }

FileAsOption is Shown {
  fn text(self) -> Text {
    "the file `{@name}` would be taken for an option. Put `--` before the files, or name them from another folder"
  }
}

// A path that's given again isn't read again, since a pipe has its text only once.
fn read_files(files: [cli.File]) -> List<Given> {
  var given = List<Given>(), firsts = Map<Text, Size>()
  for i, file in files {
    first = firsts.get_or_insert(file.text(), i)
    given.push(if first == i { read_file(file) } else { given[first] })
  }

  given
}

// An app's author chose its file names, so they mustn't be able to add lines to the report.
fn read_file(file: cli.File) -> Given {
  name = printf.replace_control_chars(file.text())
  Given { path: file.text(), file: File { name, text: io.read_text(file.path()) } }
}

fn give_up(message: Str) -> u8 {
  io.report(exit_no_verdict, "reach: {system.unquoted_line(message)}")
}
