// Finds a shortest call path from an entry point.
import ./app { App }
import ./facts { Edge, Facts, Frame }
import ./rulebook

pub data CallPath { entry: Frame, edges: List<Edge> }

pub fn CallPath.end(self) -> Frame { @edges.last()?.callee else @entry }

// Whether a path starts at an entry point, and goes on only by calls that the analysis found.
pub spec fn is_call_path(app: App, facts: Facts, path: CallPath) -> Bool {
  rulebook.is_initial(app, :runs(path.entry)) and every i, edge in path.edges {
    facts.edges.has(edge)
      and edge.caller == if i == 0 { path.entry } else { path.edges[i - 1].callee }
  }
}

// A node of the search tree. `parent` is the position of the node for the caller.
type Node = entry(Frame) | called(edge: Edge, parent: Size)

fn Node.frame(self) -> Frame {
  match self {
    :entry(frame) => frame
    :called(edge, _) => edge.callee
  }
}

spec fn is_tree(app: App, facts: Facts, nodes: [Node]) -> Bool {
  every i, node in nodes {
    match node {
      :entry(frame) => rulebook.is_initial(app, :runs(frame))
      :called(edge, parent) =>
        facts.edges.has(edge) and parent < i and nodes[parent].frame() == edge.caller
    }
  }
}

// Returns a shortest path to a frame that passes the test, or none if no path leads to one.
pub fn shortest(app: App, facts: Facts, is_goal: pure fn(Frame) -> Bool) -> CallPath? {
  claim if result is some(path) { is_call_path(app, facts, path) and is_goal(path.end()) }

  edges_from = edges_by_caller(facts.edges)
  var nodes = app.entry_points.map(routine => Node.entry(Frame { routine, context: :entry }))
  var called = Set<Frame>(), next: Size = 0
  while next < nodes.size {
    invariant is_tree(app, facts, nodes)

    frame = nodes[next].frame()
    if is_goal(frame) { return path_to(app, facts, nodes, next) }

    if edges_from.get(frame) is some(edges) {
      for edge in edges {
        invariant is_tree(app, facts, nodes) and next < nodes.size and nodes[next].frame() == frame

        if called.add(edge.callee) { nodes.push(:called(edge, next)) }
      }
    }

    next += 1
  }

  none
}

// Each list is sorted, so that the choice between equally short paths follows the source.
fn edges_by_caller(edges: Set<Edge>) -> Map<Frame, List<Edge>> {
  claim every caller, group in result {
    every edge in group { edges.has(edge) and edge.caller == caller }
  }

  claim every edge in edges { result.get(edge.caller) is some(group) and group.has(edge) }

  edges.keys().sorted_by(edge => (edge.call, edge.callee.routine)).group_by(edge => edge.caller)
}

fn path_to(app: App, facts: Facts, nodes: [Node], goal: Size) -> CallPath {
  proved require is_tree(app, facts, nodes), goal < nodes.size
  claim is_call_path(app, facts, result) and result.end() == nodes[goal].frame()

  var at = goal, backward = List<Edge>()
  loop {
    invariant at < nodes.size
    invariant nodes[at].frame() == (backward.last()?.caller else nodes[goal].frame())
    invariant every i, edge in backward {
      facts.edges.has(edge)
        and edge.callee == if i == 0 { nodes[goal].frame() } else { backward[i - 1].caller }
    }

    match nodes[at] {
      :entry(entry) => return CallPath { entry, edges: backward.reversed() }
      :called(edge, parent) => {
        backward.push(edge)
        at = parent
      }
    }
  }
}
