// Words the list of uses for a reviewer.
import ./app { App }
import ./source { File }
import ./use_list { Listing, Reason }

pub fn describe(app: App, files: [File], listings: [Listing]) -> Text {
  if listings.is_empty() { return "" }

  var out = ""
  for listing in listings {
    routine = app.routines[listing.routine].name
    subject = "{listing.use.feature.name} in {routine} at {listing.use.at.describe(files)}"
    match listing.status {
      :reached(ways) => {
        out.add("reached use: {subject}\n")
        for file in ways.files.keys().sorted() { out.add("  by way of {files[file].name}\n") }
      }
      :unreached(reason) =>
        out.add("unreached use: {subject}\n  {describe_reason(app, routine, reason)}\n")
    }
  }

  out + "\n"
}

fn describe_reason(app: App, routine: Str, reason: Reason) -> Text {
  match reason {
    :after_return => "it comes after a return"
    :function_not_called => "no reached code calls {routine}"
    :class_not_made(class) => "no reached code makes a new {app.classes[class].name}"
    :method_not_called => "no reached code calls or registers {routine}"
  }
}
