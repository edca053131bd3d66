// Compares the features that an app reaches with those that it declares.
import ./app { App, Use }
import ./call_path { CallPath, is_call_path }
import ./facts { Facts, Frame }
import ./feature { Feature }
import ./guarantees { runs_only_from_entry_points }
import ./source { Position }
import ./syntax { Declaration }

pub type Finding =
  | undeclared(path: CallPath, used_at: Position)
  | unreached(declared_at: Position)
  | declared_and_reached
  | absent

// Whether the declaration matches the code.
pub fn is_match(findings: [(Feature, Finding)]) -> Bool {
  findings.all(((_, finding)) => finding is :declared_and_reached | :absent)
}

pub spec fn uses_in(app: App, frame: Frame) -> [Use] {
  routine = app.routines.get(Int(frame.routine)) else return []
  routine.uses
}

pub spec fn is_reached(app: App, facts: Facts, feature: Feature) -> Bool {
  any frame in facts.frames {
    any use in uses_in(app, frame) { use.feature == feature }
  }
}

spec fn is_declared(app: App, feature: Feature) -> Bool {
  any declaration in app.declarations { declaration.feature == feature }
}

spec fn is_shortest(app: App, facts: Facts, feature: Feature, path: CallPath) -> Bool {
  every other: CallPath {
    if is_call_path(app, facts, other) and other.edges.size < path.edges.size {
      every use in uses_in(app, other.end()) { use.feature != feature }
    }
  }
}

spec fn is_right(app: App, facts: Facts, feature: Feature, finding: Finding) -> Bool {
  reached = is_reached(app, facts, feature)
  declared = is_declared(app, feature)
  match finding {
    :undeclared(path, at) => reached
      and not declared
      and is_call_path(app, facts, path)
      and uses_in(app, path.end()).has(Use { feature, at })
      and is_shortest(app, facts, feature, path)
    :unreached(at) => not reached and app.declarations.has(Declaration { feature, at })
    :declared_and_reached => reached and declared
    :absent => not reached and not declared
  }
}

// Returns a finding for every feature.
pub fn review(app: App, facts: Facts) -> List<(Feature, Finding)> {
  proved require runs_only_from_entry_points(app, facts)
  claim result.map(((feature, _)) => feature) == Feature.all
  claim every (feature, finding) in result { is_right(app, facts, feature, finding) }

  // An app passes exactly when it declares the features that it reaches, and no others.
  claim is_match(result)
    == every feature: Feature { is_reached(app, facts, feature) == is_declared(app, feature) }

  Feature.all.map(feature => (feature, judge(app, facts, feature)))
}

fn judge(app: App, facts: Facts, feature: Feature) -> Finding {
  proved require runs_only_from_entry_points(app, facts)
  claim is_right(app, facts, feature, result)

  is_used = facts.frames.any(frame => first_use(app, frame, feature) is not none)
  if app.declarations.first_where(declared => declared.feature == feature) is some(declaration) {
    return if is_used { :declared_and_reached } else { :unreached(declaration.at) }
  }

  if not is_used { return :absent }

  found = call_path.shortest(app, facts, frame => first_use(app, frame, feature) is not none)
  prove found is not none  // So every undeclared feature gets its path.
  path = found else panic("a frame only runs if an entry point leads to it")
  use = first_use(app, path.end(), feature) else panic("the path ends at a use")
  :undeclared(path, use.at)
}

fn first_use(app: App, frame: Frame, feature: Feature) -> Use? {
  app.routines[frame.routine].uses.first_where(use => use.feature == feature)
}
