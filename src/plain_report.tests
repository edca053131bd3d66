// What the command should print for a plain analysis, as README.md and NOTES.md describe it.
import ./feature { Feature }
import ./plain_analysis { Analysis, Call, Object, Objects, Use }
import ./source { File, Position }
import ./syntax { Program }

pub data Review { program: Program, files: List<File>, analysis: Analysis }

pub fn Review.is_match(self) -> Bool {
  Feature.all.all(feature => (@declaration(feature) is none) == (@path_to(feature) is none))
}

pub fn Review.report(self) -> Text {
  var out = ""
  for feature in Feature.all {
    match (@declaration(feature), @path_to(feature)) {
      (some(_), some(_)) => out.add("ok: {feature.name} is declared and reached\n")
      (some(at), none) => {
        out.add("unreached: {feature.name}\n")
        out.add("  {@place(at)}: declared here, but no entry point leads to a use\n")
      }
      (none, some(path)) => {
        out.add("undeclared: {feature.name}\n")
        out.add("  {@place(path.entry.routine.at)}: entry point {path.entry.routine.text}\n")
        for call in path.calls { out.add(@call_line(call)) }
        used_at = @analysis.features[(path.end().routine, feature)]
        out.add("  {@place(used_at)}: uses {feature.name}\n")
      }
      (none, none) => {}
    }
  }

  "{out}The declaration {if @is_match() { "matches" } else { "doesn't match" }} the code.\n"
}

pub fn Review.details(self) -> Text {
  globals = @holding_lines(@analysis.globals)
  var out = if globals.is_empty() { "" } else { "globals\n{globals}" }
  for function in plain_analysis.routines(@program) {
    routine = function.signature.name
    if not @analysis.uses.any(use => use.routine == routine) { continue }

    out.add("{routine.text} at {@place(routine.at)}\n")
    var locals = Map<Text, Objects>()
    for (owner, name), objects in @analysis.locals {
      if owner == routine { locals[name] = objects }
    }

    out.add(@holding_lines(locals))
    calls = @analysis.calls.keys().filter(call => call.caller.routine == routine)
    in_order = calls.sorted_by(call => (call_order(call), receiver_order(call)))
    out.add(distinct(in_order.map(call => @call_line(call))))
  }

  "{out}\n"
}

fn Review.holding_lines(self, holdings: Map<Text, Objects>) -> Text {
  var lines = List<Text>()
  for name in holdings.keys().sorted() {
    for object in holdings[name].keys().sorted_by(object => order(object.made_at)) {
      lines.push("  {name} may hold {@describe(object)}\n")
    }
  }

  distinct(lines)
}

fn distinct(lines: [Text]) -> Text { Set.of(lines).keys().join("") }

fn Review.call_line(self, call: Call) -> Text {
  verb = if call.is_callback { "registers" } else { "calls" }
  receiver = if call.callee.receiver is some(object) { " on {@describe(object)}" } else { "" }
  "  {@place(call.at)}: {verb} {call.callee.routine.text}{receiver}\n"
}

fn Review.describe(self, object: Object) -> Text {
  "the {object.class} from {@place(object.made_at)}"
}

fn Review.place(self, at: Position) -> Text { "{@files[at.file].name}:{at.line}:{at.column}" }

fn Review.declaration(self, feature: Feature) -> Position? {
  @program.declarations
    .filter(declared => declared.feature == feature)
    .min_by(declared => order(declared.at))?.at
}

data Path { entry: Use, calls: List<Call> = [] }

fn Path.end(self) -> Use { @calls.last()?.callee else @entry }

// Tries all the paths of each length that go to no use by a longer way than they need to.
fn Review.path_to(self, feature: Feature) -> Path? {
  if not @analysis.features.any(((_, used), _) => used == feature) { return none }

  calls_by = @analysis.calls.keys().group_by(call => call.caller)
  var paths = @analysis.uses.filter(use => use.call is none).map(entry => Path { entry })
  var nearer = Set<Use>()
  while not paths.is_empty() {
    arrived = paths.filter(path => @analysis.features.has((path.end().routine, feature)))
    if not arrived.is_empty() { return arrived.min_by(path_order) }

    nearer.extend(paths.map(path => path.end()))
    var longer = List<Path>()
    for path in paths {
      for call in calls_by.get(path.end()) else continue {
        if not nearer.has(call.callee) { longer.push(Path { ..path, calls: path.calls + [call] }) }
      }
    }

    paths = longer
  }

  none
}

type Order = (Int, Int, Int)

fn order(at: Position) -> Order { (at.file, at.line, at.column) }

fn path_order(path: Path) -> (Order, List<(Size, Order)>, List<Order>) {
  (
    order(path.entry.routine.at),
    path.calls.map(call_order),
    path.calls.reversed().map(receiver_order),
  )
}

fn call_order(call: Call) -> (Size, Order) { (call.turn, order(call.callee.routine.at)) }

fn receiver_order(call: Call) -> Order { order(call.callee.receiver?.made_at else call.at) }
