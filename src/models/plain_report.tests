// What the command should print for a plain analysis, as README.md and NOTES.md describe it.
import ../feature { Feature }
import ../source { File, Position }
import ../syntax { Name, Program, Statement }
import ./plain_analysis { Analysis, Call, Frame, Objects, Origin }

pub data Review { program: Program, files: List<File>, analysis: Analysis }

pub fn Review.is_match(self) -> Bool {
  Feature.all.all(feature => (@declaration(feature) is none) == (@path_to(feature) is none))
}

pub fn Review.report(self) -> Text {
  var out = ""
  for feature in Feature.all {
    match (@declaration(feature), @path_to(feature)) {
      (some(_), some(_)) => out.add("ok: {feature.name} is declared and reached\n")
      (some(at), none) => {
        out.add("unreached: {feature.name}\n")
        out.add("  {@place(at)}: declared here, but no entry point leads to a use\n")
      }
      (none, some(path)) => {
        out.add("undeclared: {feature.name}\n")
        used_at = @analysis.features[(path.end().routine, feature)]
        out.add(@path_lines(path, feature, used_at).join(""))
      }
      (none, none) => {}
    }
  }

  "{out}The declaration {if @is_match() { "matches" } else { "doesn't match" }} the code.\n"
}

pub fn Review.details(self) -> Text {
  globals = @holding_lines(@analysis.globals)
  var out = if globals.is_empty() { "" } else { "globals\n{globals}" }
  for function in plain_analysis.routines(@program) {
    routine = function.signature.name
    if not @analysis.frames.any(frame => frame.routine == routine) { continue }

    out.add("{routine.text} at {@place(routine.at)}\n")
    var locals = Map<Text, Objects>()
    for (owner, name), objects in @analysis.locals {
      if owner == routine { locals[name] = objects }
    }

    out.add(@holding_lines(locals))
    calls = @analysis.calls.keys().filter(call => call.caller.routine == routine)
    in_order = calls.sorted_by(call => (call_order(call), receiver_order(call)))
    out.add(distinct(in_order.map(call => @call_line(call))))
  }

  "{out}\n"
}

fn Review.holding_lines(self, holdings: Map<Text, Objects>) -> Text {
  var lines = List<Text>()
  for name in holdings.keys().sorted() {
    for object in holdings[name].keys().sorted_by(object => order(object.made_at)) {
      lines.push("  {name} may hold {@describe(object.origin())}\n")
    }
  }

  distinct(lines)
}

fn distinct(lines: [Text]) -> Text { Set.of(lines).keys().join("") }

fn Review.path_lines(self, path: Path, feature: Feature, used_at: Position) -> List<Text> {
  entry = path.entry.routine
  var lines: List<Text> = ["  {@place(entry.at)}: entry point {entry.text}\n"]
  for call in path.calls { lines.push(@call_line(call)) }
  lines + ["  {@place(used_at)}: uses {feature.name}\n"]
}

fn Review.call_line(self, call: Call) -> Text {
  verb = if call.is_callback { "registers" } else { "calls" }
  receiver = if call.receiver is some(object) { " on {@describe(object)}" } else { "" }
  "  {@place(call.at)}: {verb} {call.callee.routine.text}{receiver}\n"
}

fn Review.describe(self, object: Origin) -> Text {
  "the {object.class} from {@place(object.made_at)}"
}

fn Review.place(self, at: Position) -> Text { "{@files[at.file].name}:{at.line}:{at.column}" }

fn Review.declaration(self, feature: Feature) -> Position? {
  @program.declarations
    .filter(declared => declared.feature == feature)
    .min_by(declared => order(declared.at))?.at
}

data Path { entry: Frame, calls: List<Call> = [] }

fn Path.end(self) -> Frame { @calls.last()?.callee else @entry }

// Tries all the paths of each length that go to no frame by a longer way than they need to.
fn Review.path_to(self, feature: Feature) -> Path? {
  if not @analysis.features.any(((_, used), _) => used == feature) { return none }

  calls_by = @analysis.calls.keys().group_by(call => call.caller)
  var paths = @analysis.frames.filter(frame => frame.is_entry).map(entry => Path { entry })
  var nearer = Set<Frame>()
  while not paths.is_empty() {
    arrived = paths.filter(path => @analysis.features.has((path.end().routine, feature)))
    if not arrived.is_empty() { return arrived.min_by(path_order) }

    nearer.extend(paths.map(path => path.end()))
    var longer = List<Path>()
    for path in paths {
      for call in calls_by.get(path.end()) else continue {
        if not nearer.has(call.callee) { longer.push(Path { ..path, calls: path.calls + [call] }) }
      }
    }

    paths = longer
  }

  none
}

type Order = (Int, Int, Int)

fn order(at: Position) -> Order { (at.file, at.line, at.column) }

fn path_order(path: Path) -> (Order, List<(Size, Order)>, List<Order>) {
  (
    order(path.entry.routine.at),
    path.calls.map(call_order),
    path.calls.reversed().map(receiver_order),
  )
}

fn call_order(call: Call) -> (Size, Order) { (call.turn, order(call.callee.routine.at)) }

fn receiver_order(call: Call) -> Order { order(call.receiver?.made_at else call.at) }

data UseStatement { feature: Feature, at: Position, routine: Name, is_after_return: Bool }

pub fn Review.use_list(self) -> Text {
  var statements = List<UseStatement>()
  for function in plain_analysis.routines(@program) {
    _ = add_statements(edit statements, function.signature.name, function.body, has_returned: false)
  }

  paths = @paths_by_trigger()
  var out = ""
  for found in statements.sorted_by(found => (found.feature.name, order(found.at))) {
    subject = "{found.feature.name} in {found.routine.text} at {@place(found.at)}"
    if @why_unreached(found) is some(reason) {
      out.add("unreached use: {subject}\n  {reason}\n")
      continue
    }

    out.add("reached use: {subject}\n")
    on_way = @leading_to(Set.of([found.routine]))
    for i, file in @files {
      if on_way.any(frame => frame.routine.at.file == i) { out.add("  by way of {file.name}\n") }
    }

    by_trigger = paths[found.routine].group_by(path => @trigger(path)).values()
    shortest =
      by_trigger.filter_map(group => group.min_by(path => (path.calls.size, path_order(path))))
    for path in shortest.sorted_by(trigger_order) {
      out.add(match path.last_registration() {
        some(call) => "  set off by callback {call.callee.routine.text}\n"
        none => "  set off by entry point {path.entry.routine.text}\n"
      })

      for line in @path_lines(path, found.feature, found.at) { out.add("  {line}") }
    }
  }

  if out.is_empty() { "" } else { "{out}\n" }
}

// Returns whether every run has returned by the end of the block.
fn add_statements(
  edit found: List<UseStatement>,
  routine: Name,
  block: [Statement],
  has_returned: Bool,
) -> Bool {
  var is_after_return = has_returned
  for statement in block {
    match statement {
      :use_feature(feature, at) =>
        found.push(UseStatement { feature, at, routine, is_after_return })
      :return_value(_) => is_after_return = true
      :repeat(branch) => _ = add_statements(edit found, routine, branch.body, is_after_return)
      :choose(branches, otherwise) => {
        bodies = branches.map(branch => copy branch.body) + [otherwise]
        ends = bodies.map(body => add_statements(edit found, routine, body, is_after_return))
        is_after_return = not ends.has(false)
      }
      else => {}
    }
  }

  is_after_return
}

fn Review.why_unreached(self, found: UseStatement) -> Text? {
  if found.is_after_return { return "it comes after a return" }
  if @analysis.frames.any(frame => frame.routine == found.routine) { return none }

  name = found.routine.text
  (class, some(_)) = name.cut('.') else return "no reached code calls {name}"
  if not @analysis.made_classes.has(class) { return "no reached code makes a new {class}" }
  "no reached code calls or registers {name}"
}

fn Review.leading_to(self, routines: Set<Name>) -> Set<Frame> {
  var leading = @analysis.frames.filter(frame => routines.has(frame.routine)), size = 0
  while replace(edit size, leading.size) < leading.size {
    for call in @analysis.calls {
      if leading.has(call.callee) { leading.add(call.caller) }
    }
  }

  leading
}

fn Path.last_registration(self) -> Call? { @calls.last_where(call => call.is_callback) }

fn Review.trigger(self, path: Path) -> Text {
  @call_line(path.last_registration() else return path.entry.routine.text)
}

fn trigger_order(path: Path) -> (Int, List<Order>) {
  call = path.last_registration() else return (0, [order(path.entry.routine.at)])
  (1, [order(call.at), receiver_order(call), order(call.callee.routine.at)])
}

// For each routine that leads to a feature, the best path to each of its frames from each trigger.
// Unlike the real search, this only goes forward, and compares whole paths.
fn Review.paths_by_trigger(self) -> Map<Name, List<Path>> {
  leading = @leading_to(Set.of(@analysis.features.keys().map(((routine, _)) => copy routine)))
  calls = @analysis.calls.keys().filter(call => leading.has(call.callee))
  calls_by = calls.group_by(call => call.caller)
  var paths = @analysis.frames.filter(frame => frame.is_entry).map(entry => Path { entry })
  var best = Map<(Frame, Text), Path>()
  while not paths.is_empty() {
    var longer = List<Path>()
    for path in paths.sorted_by(path_order) {
      key = (path.end(), @trigger(path))
      if best.has(key) { continue }

      best[key] = path
      for call in calls_by.get(path.end()) else continue {
        longer.push(Path { ..path, calls: path.calls + [call] })
      }
    }

    paths = longer
  }

  best.values().group_by(path => path.end().routine)
}
