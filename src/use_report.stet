// Words the list of uses for a reviewer.
import ./app { App, Use }
import ./report
import ./source { File }
import ./triggers { Trigger }
import ./use_list { Listing, Reason, Ways }

pub fn describe(app: App, files: [File], listings: [Listing]) -> Text {
  if listings.is_empty() { return "" }

  var out = ""
  for listing in listings {
    routine = app.routines[listing.routine].name
    subject = "{listing.use.feature.name} in {routine} at {listing.use.at.describe(files)}"
    match listing.status {
      :reached(ways) => {
        out.add("reached use: {subject}\n")
        add_ways(edit out, app, files, listing.use, ways)
      }
      :unreached(reason) =>
        out.add("unreached use: {subject}\n  {describe_reason(app, routine, reason)}\n")
    }
  }

  out + "\n"
}

fn add_ways(edit out: Text, app: App, files: [File], use: Use, ways: Ways) {
  for file in ways.files.keys().sorted() { out.add("  by way of {files[file].name}\n") }
  for trigger in ways.paths.keys().sorted_by(trigger => trigger.source_order(app)) {
    out.add("  set off by {describe_trigger(app, trigger)}\n")
    report.add_path(edit out, app, files, ways.paths[trigger], use, indent: "    ")
  }
}

fn describe_trigger(app: App, trigger: Trigger) -> Text {
  match trigger {
    :entry(routine) => "entry point {app.routines[routine].name}"
    :registration(_, method, _) => "callback {app.routines[method].name}"
  }
}

fn describe_reason(app: App, routine: Str, reason: Reason) -> Text {
  match reason {
    :after_return => "it comes after a return"
    :function_not_called => "no reached code calls {routine}"
    :class_not_made(class) => "no reached code makes a new {app.classes[class].name}"
    :method_not_called => "no reached code calls or registers {routine}"
  }
}
