// Finds a shortest call path from an entry point.
import ./app { App, CallId, RoutineId }
import ./facts { Edge, Facts, Frame }
import ./guarantees { is_closed_under_calls, runs_only_from_entry_points }
import ./rulebook
import ./source { Position }

pub data CallPath { entry: Frame, edges: List<Edge> }

pub fn CallPath.end(self) -> Frame {
  claim result == if @edges.is_empty() { @entry } else { @edges[@edges.size - 1].callee }

  @edges.last()?.callee else @entry
}

// Sorts equally long paths as the search does: by entry point, then by their calls, and then by
// their receivers, last to first.
pub fn CallPath.source_order(
  self,
  app: App,
) -> (RoutineId, List<(CallId, RoutineId)>, List<Position>) {
  orders = @edges.map(edge => edge.source_order(app))
  (@entry.routine, orders.map(order => (order.0, order.1)), orders.reversed().map(order => order.2))
}

// Whether a path starts at an entry point, and goes on only by calls that the analysis found.
pub spec fn is_call_path(app: App, facts: Facts, path: CallPath) -> Bool {
  rulebook.is_initial(app, :runs(path.entry)) and every i, edge in path.edges {
    facts.edges.has(edge)
      and edge.caller == if i == 0 { path.entry } else { path.edges[i - 1].callee }
  }
}

// A node of the search tree. `parent` is the position of the node for the caller, and `depth` is
// the number of calls from an entry point.
type Node = entry(Frame) | called(edge: Edge, parent: Size, depth: Size)

fn Node.depth(self) -> Size {
  if self is :called(_, _, depth) { depth } else { 0 }
}

fn Node.frame(self) -> Frame {
  match self {
    :entry(frame) => frame
    :called(edge, _, _) => edge.callee
  }
}

spec fn is_tree(app: App, facts: Facts, nodes: [Node]) -> Bool {
  every i, node in nodes {
    match node {
      :entry(frame) => rulebook.is_initial(app, :runs(frame))
      :called(edge, parent, depth) => facts.edges.has(edge)
        and parent < i
        and nodes[parent].frame() == edge.caller
        and depth == nodes[parent].depth() + 1
    }
  }
}

// Whether the search has seen the entry points and all that its first nodes call, and has a node
// for each frame that it has seen.
spec fn is_explored(app: App, facts: Facts, nodes: [Node], seen: Set<Frame>, count: Int) -> Bool {
  (every routine in app.entry_points { seen.has(Frame { routine, context: :entry }) })
    and (every frame in seen {
      any node in nodes { node.frame() == frame }
    })
    and every i, node in nodes {
      every edge in facts.edges {
        if i < count and edge.caller == node.frame() { seen.has(edge.callee) }
      }
    }
}

// Whether the first nodes have every frame that's within so many calls of an entry point.
spec fn has_all_within(app: App, facts: Facts, nodes: [Node], count: Int, depth: Int) -> Bool {
  every path: CallPath {
    if is_call_path(app, facts, path) {
      every calls in 0..=min(depth, path.edges.size) {
        any i, node in nodes { i < count and node.frame() == frame_after(path, calls) }
      }
    }
  }
}

pub spec fn frame_after(path: CallPath, calls: Int) -> Frame {
  if path.edges.get(calls - 1) is some(edge) { edge.callee } else { path.entry }
}

// Whether no path gets to a frame in fewer calls than this.
pub spec fn is_least(app: App, facts: Facts, frame: Frame, length: Int) -> Bool {
  every path: CallPath {
    if is_call_path(app, facts, path) {
      every calls in 0..=path.edges.size {
        if frame_after(path, calls) == frame { length <= calls }
      }
    }
  }
}

// Returns a shortest path to a frame that passes the test, or none if no path leads to one.
pub fn shortest(app: App, facts: Facts, is_goal: pure fn(Frame) -> Bool) -> CallPath? {
  claim if result is some(path) { is_call_path(app, facts, path) and is_goal(path.end()) }
  claim if result is some(path) {
    every other: CallPath {
      if is_call_path(app, facts, other) and other.edges.size < path.edges.size {
        not is_goal(other.end())
      }
    }
  }

  claim if result is none and runs_only_from_entry_points(app, facts) {
    every frame in facts.frames { not is_goal(frame) }
  }

  (nodes, goal) = search(app, facts, is_goal)
  path_to(app, facts, nodes, try goal)
}

// A shortest path to every frame that has one.
pub type Tree { nodes: List<Node>, positions: Map<Frame, Size> }

pub spec fn Tree.is_for(self, app: App, facts: Facts) -> Bool {
  is_tree(app, facts, @nodes) and every frame, i in @positions {
    @nodes.get(i) is some(node)
      and node.frame() == frame
      and is_least(app, facts, frame, node.depth())
  }
}

pub fn Tree.new(app: App, facts: Facts) -> Tree {
  claim result.is_for(app, facts)

  (nodes, _) = search(app, facts, _ => false)
  var positions = Map<Frame, Size>()
  for i, node in nodes { positions[node.frame()] = i }
  Tree { nodes, positions }
}

pub fn Tree.length_to(self, frame: Frame) -> Size { @nodes[@positions[frame]].depth() }

pub fn Tree.path_to(self, app: App, facts: Facts, frame: Frame) -> CallPath {
  proved require @is_for(app, facts)
  claim is_call_path(app, facts, result) and result.end() == frame
  claim result.edges.size == @length_to(frame) and is_least(app, facts, frame, result.edges.size)

  path_to(app, facts, @nodes, @positions[frame])
}

// Stops at the first frame that passes the test. Returns the nodes so far, and that frame's.
fn search(app: App, facts: Facts, is_goal: pure fn(Frame) -> Bool) -> (List<Node>, Size?) {
  claim is_tree(app, facts, result.0)
  claim every node in result.0 { is_least(app, facts, node.frame(), node.depth()) }
  claim if result.1 is some(goal) {
    result.0.get(goal) is some(node) and is_goal(node.frame()) and every other: CallPath {
      if is_call_path(app, facts, other) and other.edges.size < node.depth() {
        not is_goal(other.end())
      }
    }
  }

  claim if result.1 is none and runs_only_from_entry_points(app, facts) {
    every frame in facts.frames { not is_goal(frame) }
  }

  edges_from = edges_by_caller(facts.edges)
  var nodes = app.entry_points.map(routine => Node.entry(Frame { routine, context: :entry }))
  var seen = Set.of(nodes.map(node => node.frame())), next: Size = 0
  var ranks = List.filled_by(nodes.size, i => Size(i)), depth: Size = 0
  while next < nodes.size {
    invariant is_tree(app, facts, nodes)  // This is why the path is a real one.
    invariant is_explored(app, facts, nodes, seen, next)
    invariant every i in 0..next { not is_goal(nodes[i].frame()) }
    invariant every node in nodes {
      if node is :called(_, parent, _) { parent < next }
    }

    // These are why no path is shorter. The nodes without a rank are those of the next level.
    invariant next <= ranks.size <= nodes.size
    invariant every i in next..nodes.size {
      nodes[i].depth() == if i < ranks.size { depth } else { depth + 1 }
    }

    invariant has_all_within(app, facts, nodes, ranks.size, depth)
    invariant every node in nodes {
      seen.has(node.frame()) and is_least(app, facts, node.frame(), node.depth())
    }

    invariant every other: CallPath {
      if is_call_path(app, facts, other) and other.edges.size < depth { not is_goal(other.end()) }
    }

    if next == ranks.size {
      prove every other: CallPath {
        if is_call_path(app, facts, other) and other.edges.size <= depth {
          not is_goal(other.end())
        }
      } by {
        prove other.end() == frame_after(other, other.edges.size)
      }

      spec before = nodes
      order_level(app, edit nodes, edit ranks)
      proof next_level_is_found(app, facts, before, seen, next, depth, nodes)
      depth += 1
    }

    frame = nodes[next].frame()
    if is_goal(frame) { return (nodes, next) }

    if edges_from.get(frame) is some(edges) {
      for done, edge in edges {
        invariant is_explored(app, facts, nodes, seen, next)
        invariant every i in 0..done { seen.has(edges[i].callee) }
        invariant has_all_within(app, facts, nodes, ranks.size, depth)
        invariant every node in nodes {
          seen.has(node.frame()) and is_least(app, facts, node.frame(), node.depth())
        }

        proof unseen_is_further(app, facts, nodes, seen, ranks.size, depth, edge.callee)
        if seen.add(edge.callee) { nodes.push(:called(edge, next, depth + 1)) }
      }

      spec found = nodes
      keep_best(app, facts, edit nodes, ranks, seen, next, edges)
      proof same_frames_are_found(app, facts, found, seen, next + 1, ranks.size, depth, nodes)
    }

    next += 1
  }

  prove is_closed_under_calls(app, facts, seen)
  (nodes, none)
}

proof fn unseen_is_further(
  app: App,
  facts: Facts,
  nodes: [Node],
  seen: Set<Frame>,
  count: Int,
  depth: Int,
  frame: Frame,
) {
  require has_all_within(app, facts, nodes, count, depth),
    every node in nodes { seen.has(node.frame()) }
  claim seen.has(frame) or is_least(app, facts, frame, depth + 1)
}

proof fn next_level_is_found(
  app: App,
  facts: Facts,
  nodes: [Node],
  seen: Set<Frame>,
  count: Int,
  depth: Int,
  sorted: [Node],
) {
  require is_explored(app, facts, nodes, seen, count),
    has_all_within(app, facts, nodes, count, depth)
  require every node in nodes { sorted.has(node) }
  claim has_all_within(app, facts, sorted, sorted.size, depth + 1)

  prove every path: CallPath {
    if is_call_path(app, facts, path) {
      every calls in 0..=min(depth + 1, path.edges.size) {
        any node in nodes { node.frame() == frame_after(path, calls) }
      }
    }
  } by {
    prove every calls in 0..=min(depth + 1, path.edges.size) { seen.has(frame_after(path, calls)) }
  }
}

// Whether only the calls that led to the nodes differ.
spec fn are_alike(nodes: [Node], others: [Node]) -> Bool {
  nodes.size == others.size and every i in 0..nodes.size {
    nodes[i].frame() == others[i].frame() and nodes[i].depth() == others[i].depth()
  }
}

// Several calls, or one call on several receivers, can lead to the same frame. So each of a node's
// edges replaces any worse one in the next level, whose nodes are still in the order of `seen`.
fn keep_best(
  app: App,
  facts: Facts,
  edit nodes: List<Node>,
  ranks: [Size],
  seen: Set<Frame>,
  parent: Size,
  edges: [Edge],
) {
  proved require is_tree(app, facts, nodes), parent < ranks.size <= nodes.size
  proved require every edge in edges {
    facts.edges.has(edge) and edge.caller == nodes[parent].frame()
  }

  proved require every i in ranks.size..nodes.size { nodes[i].depth() == nodes[parent].depth() + 1 }
  claim is_tree(app, facts, nodes) and are_alike(nodes, old nodes)
  claim every i, node in nodes {
    node == (old nodes)[i] or (node is :called(_, caller, _) and caller == parent)
  }

  for edge in edges {
    invariant is_tree(app, facts, nodes) and are_alike(nodes, old nodes)

    at = seen.position(edge.callee) else panic("each target has been seen")
    if at < ranks.size { continue }
    if nodes[at].frame() != edge.callee { panic("the next level is in the order of `seen`") }

    other: Node = :called(edge, parent, nodes[at].depth())
    if other.order(app, ranks) < nodes[at].order(app, ranks) { nodes[at] = other }
  }
}

proof fn same_frames_are_found(
  app: App,
  facts: Facts,
  nodes: [Node],
  seen: Set<Frame>,
  explored: Int,
  ranked: Int,
  depth: Int,
  alike: [Node],
) {
  require are_alike(alike, nodes), is_explored(app, facts, nodes, seen, explored)
  require has_all_within(app, facts, nodes, ranked, depth)
  claim is_explored(app, facts, alike, seen, explored)
  claim has_all_within(app, facts, alike, ranked, depth)
}

// Sorts and ranks the nodes that have no rank yet, so that the choice between equally short paths
// follows the source. Nodes share a rank if their paths differ only in their receivers.
fn order_level(app: App, edit nodes: List<Node>, edit ranks: List<Size>) {
  claim nodes.size == old nodes.size and ranks.size == nodes.size
  claim every i in 0..old ranks.size { nodes[i] == (old nodes)[i] }
  claim every i in old ranks.size..nodes.size {
    any j in old ranks.size..nodes.size { nodes[i] == (old nodes)[j] }
  }

  claim every node in old nodes { nodes.has(node) }

  start = ranks.size
  nodes[start..].sort_by(node => node.order(app, ranks))
  for i in start..nodes.size {
    is_tied = i > start and nodes[i].order(app, ranks).0 == nodes[i - 1].order(app, ranks).0
    ranks.push(if is_tied { ranks[i - 1] } else { i })
  }
}

fn Node.order(self, app: App, ranks: [Size]) -> ((Size, CallId, RoutineId), Position, Size) {
  :called(edge, parent, _) = self else panic("the entry points are ranked from the start")
  (call, target, receiver) = edge.source_order(app)
  ((ranks[parent], call, target), receiver, parent)
}

fn edges_by_caller(edges: Set<Edge>) -> Map<Frame, List<Edge>> {
  claim every caller, group in result {
    every edge in group { edges.has(edge) and edge.caller == caller }
  }

  claim every edge in edges { result.get(edge.caller) is some(group) and group.has(edge) }

  edges.keys().group_by(edge => edge.caller)
}

fn path_to(app: App, facts: Facts, nodes: [Node], goal: Size) -> CallPath {
  proved require is_tree(app, facts, nodes), goal < nodes.size
  claim is_call_path(app, facts, result) and result.end() == nodes[goal].frame()
  claim result.edges.size == nodes[goal].depth()

  var at = goal, backward = List<Edge>()
  loop {
    invariant nodes[at].frame() == (backward.last()?.caller else nodes[goal].frame())
    invariant nodes[at].depth() + backward.size == nodes[goal].depth()
    invariant every i, edge in backward {
      facts.edges.has(edge)
        and edge.callee == if i == 0 { nodes[goal].frame() } else { backward[i - 1].caller }
    }

    match nodes[at] {
      :entry(entry) => return CallPath { entry, edges: backward.reversed() }
      :called(edge, parent, _) => {
        backward.push(edge)
        at = parent
      }
    }
  }
}
