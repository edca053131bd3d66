// Compares the features that an app reaches with those that it declares.
import ./app { App, Use }
import ./call_tree { CallPath, CallTree }
import ./facts { Facts, Frame }
import ./feature { Feature }
import ./source { Position }

pub type Finding =
  | undeclared(path: CallPath, used_at: Position)
  | unreached(declared_at: Position)
  | declared_and_reached
  | absent

// Whether the declaration matches the code.
pub fn is_match(findings: [(Feature, Finding)]) -> Bool {
  findings.all(((_, finding)) => finding is :declared_and_reached | :absent)
}

// Returns a finding for every feature.
pub fn review(app: App, facts: Facts) -> List<(Feature, Finding)> {
  tree = CallTree(app, facts)
  Feature.all.map(feature => (feature, judge(app, facts, tree, feature)))
}

fn judge(app: App, facts: Facts, tree: CallTree, feature: Feature) -> Finding {
  is_reached = facts.frames.any(frame => first_use(app, frame, feature) is not none)
  if app.declarations.first_where(declared => declared.feature == feature) is some(declaration) {
    return if is_reached { :declared_and_reached } else { :unreached(declaration.at) }
  }

  if not is_reached { return :absent }

  path = tree.path_to(frame => first_use(app, frame, feature) is not none)
    else panic("a frame only runs if an entry point leads to it")
  use = first_use(app, path.end(), feature) else panic("the path ends at a use")
  :undeclared(path, use.at)
}

fn first_use(app: App, frame: Frame, feature: Feature) -> Use? {
  app.routines[frame.routine].uses.first_where(use => use.feature == feature)
}
