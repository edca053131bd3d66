// Words the findings for a reviewer.
import ./app { AllocationId, App, Use }
import ./call_path { CallPath }
import ./facts { Edge }
import ./feature { Feature }
import ./review { Finding }
import ./source { File }

pub fn findings(app: App, files: [File], findings: [(Feature, Finding)]) -> Text {
  var out = ""
  for (feature, finding) in findings {
    match finding {
      :undeclared(path, used_at) => {
        out.add("undeclared: {feature.name}\n")
        add_path(edit out, app, files, path, Use { feature, at: used_at }, indent: "  ")
      }
      :unreached(declared_at) => {
        out.add("unreached: {feature.name}\n")
        out.add(
          "  {declared_at.describe(files)}: declared here, but no entry point leads to a use\n"
        )
      }
      :declared_and_reached => out.add("ok: {feature.name} is declared and reached\n")
      :absent => {}
    }
  }

  verdict = if review.is_match(findings) { "matches" } else { "doesn't match" }
  out + "The declaration {verdict} the code.\n"
}

pub fn add_path(edit out: Text, app: App, files: [File], path: CallPath, use: Use, indent: Str) {
  entry = app.routines[path.entry.routine]
  out.add("{indent}{entry.at.describe(files)}: entry point {entry.name}\n")
  for edge in path.edges { out.add("{indent}{describe_edge(app, files, edge)}\n") }
  out.add("{indent}{use.at.describe(files)}: uses {use.feature.name}\n")
}

pub fn describe_edge(app: App, files: [File], edge: Edge) -> Text {
  call = app.calls[edge.call]
  verb = match call.kind {
    :direct => "calls"
    :callback => "registers"
  }

  line = "{call.at.describe(files)}: {verb} {app.routines[edge.callee.routine].name}"
  receiver = edge.receiver else return line
  "{line} on {describe_allocation(app, files, receiver)}"
}

pub fn describe_allocation(app: App, files: [File], id: AllocationId) -> Text {
  allocation = app.allocations[id]
  "the {app.classes[allocation.class].name} from {allocation.at.describe(files)}"
}
