// The calls that the analysis found, by their targets. Frames and edges are large, so the searches
// that run for each use work on their ids.
import ./app { App, CallId, CallKind, RoutineId }
import ./facts { Edge, Facts }
import ./source { Position }

// An edge's position in the facts, its frames' ids, and its place in the order of the source.
pub data Link {
  edge: Size,
  caller: Size,
  callee: Size,
  source_order: (CallId, RoutineId, Position),
}

pub type LinksByCallee = Map<Size, List<Link>>

pub fn of_kind(app: App, facts: Facts, kind: CallKind) -> LinksByCallee {
  var links = LinksByCallee()
  for id in 0..facts.edges.size {
    edge = facts.edges.key_at(id)
    if app.calls[edge.call].kind != kind { continue }

    (caller, callee) = (facts.frame_id(edge.caller), facts.frame_id(edge.callee))
    link = Link { edge: id, caller, callee, source_order: edge.source_order(app) }
    links.get_or_insert(callee, []).push(link)
  }

  links
}
