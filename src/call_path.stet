// Finds a shortest call path from an entry point.
import ./app { App, CallId, RoutineId }
import ./facts { Edge, Facts, Frame }
import ./guarantees { is_closed_under_calls, runs_only_from_entry_points }
import ./rulebook
import ./source { Position }

pub data CallPath { entry: Frame, edges: List<Edge> }

pub fn CallPath.end(self) -> Frame {
  claim result == if @edges.is_empty() { @entry } else { @edges[@edges.size - 1].callee }

  @edges.last()?.callee else @entry
}

// Whether a path starts at an entry point, and goes on only by calls that the analysis found.
pub spec fn is_call_path(app: App, facts: Facts, path: CallPath) -> Bool {
  rulebook.is_initial(app, :runs(path.entry)) and every i, edge in path.edges {
    facts.edges.has(edge)
      and edge.caller == if i == 0 { path.entry } else { path.edges[i - 1].callee }
  }
}

// A node of the search tree. `parent` is the position of the node for the caller.
type Node = entry(Frame) | called(edge: Edge, parent: Size)

fn Node.frame(self) -> Frame {
  match self {
    :entry(frame) => frame
    :called(edge, _) => edge.callee
  }
}

spec fn is_tree(app: App, facts: Facts, nodes: [Node]) -> Bool {
  every i, node in nodes {
    match node {
      :entry(frame) => rulebook.is_initial(app, :runs(frame))
      :called(edge, parent) =>
        facts.edges.has(edge) and parent < i and nodes[parent].frame() == edge.caller
    }
  }
}

// Whether the search has seen the entry points and all that its first nodes call, and has a node
// for each frame that it has seen.
spec fn is_explored(app: App, facts: Facts, nodes: [Node], seen: Set<Frame>, count: Int) -> Bool {
  (every routine in app.entry_points { seen.has(Frame { routine, context: :entry }) })
    and (every frame in seen {
      any node in nodes { node.frame() == frame }
    })
    and every i, node in nodes {
      every edge in facts.edges {
        if i < count and edge.caller == node.frame() { seen.has(edge.callee) }
      }
    }
}

// Returns a shortest path to a frame that passes the test, or none if no path leads to one.
pub fn shortest(app: App, facts: Facts, is_goal: pure fn(Frame) -> Bool) -> CallPath? {
  claim if result is some(path) { is_call_path(app, facts, path) and is_goal(path.end()) }
  claim if result is none and runs_only_from_entry_points(app, facts) {
    every frame in facts.frames { not is_goal(frame) }
  }

  edges_from = edges_by_caller(facts.edges)
  var nodes = app.entry_points.map(routine => Node.entry(Frame { routine, context: :entry }))
  var seen = Set.of(nodes.map(node => node.frame())), next: Size = 0
  var ranks = List.filled_by(nodes.size, i => Size(i))
  while next < nodes.size {
    invariant is_tree(app, facts, nodes)  // This is why the path is a real one.
    invariant is_explored(app, facts, nodes, seen, next)
    invariant every i in 0..next { not is_goal(nodes[i].frame()) }
    invariant every node in nodes {
      if node is :called(_, parent) { parent < next }
    }

    if next == ranks.size { order_level(app, edit nodes, edit ranks) }
    frame = nodes[next].frame()
    if is_goal(frame) { return path_to(app, facts, nodes, next) }

    if edges_from.get(frame) is some(edges) {
      for done, edge in edges {
        invariant is_explored(app, facts, nodes, seen, next)
        invariant every i in 0..done { seen.has(edges[i].callee) }

        if seen.add(edge.callee) { nodes.push(:called(edge, next)) }
      }
    }

    next += 1
  }

  prove is_closed_under_calls(app, facts, seen)
  none
}

// Sorts and ranks the nodes that have no rank yet, so that the choice between equally short paths
// follows the source. Nodes share a rank if their paths differ only in their receivers.
fn order_level(app: App, edit nodes: List<Node>, edit ranks: List<Size>) {
  claim nodes.size == old nodes.size
  claim every i in 0..old ranks.size { nodes[i] == (old nodes)[i] }
  claim every i in old ranks.size..nodes.size {
    any j in old ranks.size..nodes.size { nodes[i] == (old nodes)[j] }
  }

  claim every node in old nodes { nodes.has(node) }

  start = ranks.size
  nodes[start..].sort_by(node => node.order(app, ranks))
  for i in start..nodes.size {
    is_tied = i > start and nodes[i].order(app, ranks).0 == nodes[i - 1].order(app, ranks).0
    ranks.push(if is_tied { ranks[i - 1] } else { i })
  }
}

fn Node.order(self, app: App, ranks: [Size]) -> ((Size, CallId, RoutineId), Position) {
  :called(edge, parent) = self else panic("the entry points are ranked from the start")
  (call, target, receiver) = edge.source_order(app)
  ((ranks[parent], call, target), receiver)
}

fn edges_by_caller(edges: Set<Edge>) -> Map<Frame, List<Edge>> {
  claim every caller, group in result {
    every edge in group { edges.has(edge) and edge.caller == caller }
  }

  claim every edge in edges { result.get(edge.caller) is some(group) and group.has(edge) }

  edges.keys().group_by(edge => edge.caller)
}

fn path_to(app: App, facts: Facts, nodes: [Node], goal: Size) -> CallPath {
  proved require is_tree(app, facts, nodes), goal < nodes.size
  claim is_call_path(app, facts, result) and result.end() == nodes[goal].frame()

  var at = goal, backward = List<Edge>()
  loop {
    invariant nodes[at].frame() == (backward.last()?.caller else nodes[goal].frame())
    invariant every i, edge in backward {
      facts.edges.has(edge)
        and edge.callee == if i == 0 { nodes[goal].frame() } else { backward[i - 1].caller }
    }

    match nodes[at] {
      :entry(entry) => return CallPath { entry, edges: backward.reversed() }
      :called(edge, parent) => {
        backward.push(edge)
        at = parent
      }
    }
  }
}
