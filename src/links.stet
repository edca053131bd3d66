// The calls that the analysis found, by their targets. Frames and edges are large, so the searches
// that run for each use work on their ids.
import ./app { App, CallId, CallKind, RoutineId }
import ./facts { Edge, Facts, FrameId }
import ./source { Position }

// An edge's position in the facts, its frames' ids, and its place in the order of the source.
pub data Link {
  edge: Size,
  caller: FrameId,
  callee: FrameId,
  source_order: (CallId, RoutineId, Position),
}

pub type LinksByCallee = Map<FrameId, List<Link>>

pub spec fn is_of_kind(app: App, edge: Edge, kind: CallKind) -> Bool {
  app.calls.get(Int(edge.call)) is some(call) and call.kind == kind
}

// Whether a link stands for an edge that the analysis found, of this kind.
pub spec fn Link.is_real(self, app: App, facts: Facts, kind: CallKind) -> Bool {
  @edge < facts.edges.size
    and is_of_kind(app, facts.edges.key_at(@edge), kind)
    and facts.frames.position(facts.edges.key_at(@edge).caller) == @caller
    and facts.frames.position(facts.edges.key_at(@edge).callee) == @callee
}

pub spec fn are_real(app: App, facts: Facts, kind: CallKind, links: LinksByCallee) -> Bool {
  every callee, group in links {
    every link in group { link.callee == callee and link.is_real(app, facts, kind) }
  }
}

pub spec fn has_edge(facts: Facts, links: LinksByCallee, edge: Edge) -> Bool {
  facts.frames.position(edge.callee) is some(callee)
    and links.get(callee) is some(group)
    and any link in group { facts.edges.position(edge) == link.edge }
}

// Whether these links stand for all the edges of one kind, and nothing else.
pub spec fn are_all(app: App, facts: Facts, kind: CallKind, links: LinksByCallee) -> Bool {
  are_real(app, facts, kind, links) and every edge in facts.edges {
    Int(edge.call) < app.calls.size
      and if is_of_kind(app, edge, kind) { has_edge(facts, links, edge) }
  }
}

pub fn of_kind(app: App, facts: Facts, kind: CallKind) -> LinksByCallee {
  claim are_all(app, facts, kind, result)

  var links = LinksByCallee()
  for id in 0..facts.edges.size {
    invariant are_real(app, facts, kind, links)
    invariant every edge in facts.edges {
      if facts.edges.position(edge) is some(done) and done < id {
        Int(edge.call) < app.calls.size
          and if is_of_kind(app, edge, kind) { has_edge(facts, links, edge) }
      }
    }

    edge = facts.edges.key_at(id)
    if app.calls[edge.call].kind != kind { continue }

    (caller, callee) = (facts.frame_id(edge.caller), facts.frame_id(edge.callee))
    link = Link { edge: id, caller, callee, source_order: edge.source_order(app) }
    links.get_or_insert(callee, []).push(link)
  }

  links
}
