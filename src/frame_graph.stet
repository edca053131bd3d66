// Finds all the frames that some frames lead to, or all that lead to them.
//
// The `must` line has the proofs show that the starts are in the graph, so no search checks them.
must only panic explicitly

import graph { Graph }
import ./facts { Direction, Edge, Facts, Frame, FrameId }

// The library has its own types for the ids, which stay in this file.
pub type FrameGraph { pub readonly direction: Direction, graph: Graph }

pub spec fn FrameGraph.is_for(self, facts: Facts) -> Bool {
  @graph.node_count == facts.frames.size and every edge in facts.edges {
    facts.frames.position(ends(edge, @direction).0) is some(from)
      and facts.frames.position(ends(edge, @direction).1) is some(to)
      and @graph.has_edge(from, u32.wrap(to))
  }
}

pub spec fn has_frame(facts: Facts, ids: [FrameId], frame: Frame) -> Bool {
  facts.frames.position(frame) is some(id) and ids.has(id)
}

// Whether no edge leads out of these frames, in this direction.
pub spec fn is_closed(facts: Facts, ids: [FrameId], direction: Direction) -> Bool {
  every edge in facts.edges {
    if has_frame(facts, ids, ends(edge, direction).0) {
      has_frame(facts, ids, ends(edge, direction).1)
    }
  }
}

pub fn FrameGraph.new(facts: Facts, direction: Direction) -> FrameGraph {
  claim result.is_for(facts) and result.direction == direction

  ids = facts.edges.map(edge => {
    (from, to) = ends(edge, direction)
    (Int(facts.frame_id(from)), Int(facts.frame_id(to)))
  })

  graph = Graph.from_edges(facts.frames.size, ids) else panic("each end is a frame's id")
  FrameGraph { direction, graph }
}

pub fn FrameGraph.reached_from(self, facts: Facts, starts: [FrameId]) -> List<FrameId> {
  proved require @is_for(facts), every start in starts { start < facts.frames.size }
  claim is_closed(facts, result, @direction) and every start in starts { result.has(start) }

  @graph.reachable(starts).map(id => FrameId(id))
}

fn ends(edge: Edge, direction: Direction) -> (Frame, Frame) {
  if direction is :forward { (edge.caller, edge.callee) } else { (edge.callee, edge.caller) }
}
