// Finds a shortest call path from an entry point.
part call_path_proof

import ./app { App, CallId, RoutineId }
import ./facts { Edge, Facts, Frame }
import ./guarantees { is_closed_under_calls, runs_only_from_entry_points }
import ./rulebook
import ./source { Position }

pub data CallPath { entry: Frame, edges: List<Edge> }

pub fn CallPath.end(self) -> Frame {
  claim result == if @edges.is_empty() { @entry } else { @edges[@edges.size - 1].callee }

  @edges.last()?.callee else @entry
}

// Sorts equally long paths as the search does: by entry point, then by their calls, and then by
// their receivers, last to first.
pub fn CallPath.source_order(
  self,
  app: App,
) -> (RoutineId, List<(CallId, RoutineId)>, List<Position>) {
  orders = @edges.map(edge => edge.source_order(app))
  (@entry.routine, orders.map(order => (order.0, order.1)), orders.reversed().map(order => order.2))
}

// Whether a path starts at an entry point, and goes on only by calls that the analysis found.
pub spec fn is_call_path(app: App, facts: Facts, path: CallPath) -> Bool {
  rulebook.is_initial(app, :runs(path.entry)) and every i, edge in path.edges {
    facts.edges.has(edge)
      and edge.caller == if i == 0 { path.entry } else { path.edges[i - 1].callee }
  }
}

pub spec fn frame_after(path: CallPath, calls: Int) -> Frame {
  if path.edges.get(calls - 1) is some(edge) { edge.callee } else { path.entry }
}

// Whether no path gets to a frame in fewer calls than this.
pub spec fn is_least(app: App, facts: Facts, frame: Frame, length: Int) -> Bool {
  every path: CallPath {
    if is_call_path(app, facts, path) {
      every calls in 0..=path.edges.size {
        if frame_after(path, calls) == frame { length <= calls }
      }
    }
  }
}

// Returns a shortest path to a frame that passes the test, or none if no path leads to one.
pub fn shortest(app: App, facts: Facts, is_goal: pure fn(Frame) -> Bool) -> CallPath? {
  claim if result is some(path) { is_call_path(app, facts, path) and is_goal(path.end()) }
  claim if result is some(path) {
    every other: CallPath {
      if is_call_path(app, facts, other) and other.edges.size < path.edges.size {
        not is_goal(other.end())
      }
    }
  }

  claim if result is none and runs_only_from_entry_points(app, facts) {
    every frame in facts.frames { not is_goal(frame) }
  }

  (tree, goal) = search(app, facts, is_goal)
  path_to(app, facts, tree.nodes, try goal)
}

// A shortest path to every frame that has one. The nodes of one depth are a level, and each level
// is sorted so that the choice between equally short paths follows the source.
pub type Tree {
  nodes: List<Node> = [],
  frames: Set<Frame> = Set(),  // each at its node's position
  ranks: List<Size> = [],      // by node, shared in a level by paths that differ only in receivers
}

// A node of the search tree. `parent` is the position of the node for the caller, and `depth` is
// the number of calls from an entry point.
type Node = entry(Frame) | called(edge: Edge, parent: Size, depth: Size)

fn Node.depth(self) -> Size {
  if self is :called(_, _, depth) { depth } else { 0 }
}

fn Node.frame(self) -> Frame {
  match self {
    :entry(frame) => frame
    :called(edge, _, _) => edge.callee
  }
}

pub fn Tree.new(app: App, facts: Facts) -> Tree {
  claim result.is_for(app, facts)

  (tree, _) = search(app, facts, _ => false)
  tree
}

fn Tree.position(self, frame: Frame) -> Size {
  @frames.position(frame) else panic("a frame only runs if an entry point leads to it")
}

pub fn Tree.length_to(self, frame: Frame) -> Size { @nodes[@position(frame)].depth() }

pub fn Tree.path_to(self, app: App, facts: Facts, frame: Frame) -> CallPath {
  proved require @is_for(app, facts)
  claim is_call_path(app, facts, result) and result.end() == frame
  claim result.edges.size == @length_to(frame) and is_least(app, facts, frame, result.edges.size)

  path_to(app, facts, @nodes, @position(frame))
}

// Grows a tree a level at a time, until a frame passes the test. Returns it, and that frame's node.
fn search(app: App, facts: Facts, is_goal: pure fn(Frame) -> Bool) -> (Tree, Size?) {
  claim result.0.is_for(app, facts)
  claim if result.1 is some(goal) {
    result.0.nodes.get(goal) is some(node) and is_goal(node.frame()) and every other: CallPath {
      if is_call_path(app, facts, other) and other.edges.size < node.depth() {
        not is_goal(other.end())
      }
    }
  }

  claim if result.1 is none and runs_only_from_entry_points(app, facts) {
    every frame in facts.frames { not is_goal(frame) }
  }

  edges_from = edges_by_caller(facts)
  var tree = Tree.of_entry_points(app, facts), level_start: Size = 0, depth: Size = 0
  while level_start < tree.nodes.size {
    // This is why the paths are real ones, and none is shorter.
    invariant tree.is_grown_to(app, facts, level_start, depth)
    invariant every i in 0..level_start { not is_goal(tree.nodes[i].frame()) }

    if tree.nodes[level_start..].find_where(node => is_goal(node.frame())) is some(i) {
      proof nearer_frames_are_earlier(app, facts, tree, level_start, depth)
      goal = level_start + i
      return (tree, goal)
    }

    spec before = tree
    spec earlier_start = level_start
    arrivals = tree.best_arrivals(app, facts, edges_from, level_start)
    level_start = tree.nodes.size
    tree.add_level(app, facts, arrivals, depth + 1)
    proof level_is_added(app, facts, before, earlier_start, depth, arrivals, tree)
    depth += 1
  }

  prove is_closed_under_calls(app, facts, tree.frames)
  (tree, none)
}

fn Tree.of_entry_points(app: App, facts: Facts) -> Tree {
  claim result.is_grown_to(app, facts, 0, 0)

  var tree = Tree {}
  for done, routine in app.entry_points {
    invariant tree.is_indexed() and every node in tree.nodes {
      node is :entry(frame) and rulebook.is_initial(app, :runs(frame))
    }

    invariant every i in 0..done {
      tree.frames.has(Frame { routine: app.entry_points[i], context: :entry })
    }

    tree.add(:entry(Frame { routine, context: :entry }), rank: done)
  }

  tree
}

// A way into the next level, by the positions of an edge in the facts and of its caller's node.
data Arrival { edge: Size, parent: Size }

// The best way to each frame that the last level calls and the tree lacks. There can be many, from
// several calls or from one call on several receivers.
fn Tree.best_arrivals(
  self,
  app: App,
  facts: Facts,
  edges_from: EdgesByCaller,
  level_start: Size,
) -> List<Arrival> {
  proved require are_by_caller(facts, edges_from)
  claim @is_next_level(facts, level_start, result)

  var best = Map<Frame, Arrival>()
  for parent in level_start..@nodes.size {
    invariant every frame, arrival in best { @arrives(facts, level_start, arrival, frame) }
    invariant every i in level_start..parent {
      every edge in facts.edges {
        if edge.caller == @nodes[i].frame() { @frames.has(edge.callee) or best.has(edge.callee) }
      }
    }

    edges = edges_from.get(@nodes[parent].frame()) else continue
    spec before = best
    for done, edge in edges {
      invariant every frame, arrival in best { @arrives(facts, level_start, arrival, frame) }
      invariant every frame, _ in before { best.has(frame) }
      invariant every i in 0..done {
        @frames.has(facts.edges.key_at(edges[i]).callee)
          or best.has(facts.edges.key_at(edges[i]).callee)
      }

      target = facts.edges.key_at(edge).callee
      if @frames.has(target) { continue }

      arrival = Arrival { edge, parent }
      edit kept = best.get_or_insert(target, arrival)
      if @order(app, facts, arrival) < @order(app, facts, kept) { kept = arrival }
    }
  }

  best.values()
}

// Gives the arrivals their nodes, in order, and ranks them.
fn Tree.add_level(edit self, app: App, facts: Facts, arrivals: [Arrival], depth: Size) {
  proved require @is_indexed()
  claim @is_indexed() and @adds(facts, old self, arrivals, depth)

  sorted = arrivals.sorted_by(arrival => @order(app, facts, arrival))
  var rank: Size = 0
  for i, arrival in sorted {
    invariant @is_indexed() and @adds(facts, old self, sorted[..i], depth)

    is_tied = i > 0 and @order(app, facts, arrival).0 == @order(app, facts, sorted[i - 1]).0
    if not is_tied { rank = i }
    @add(:called(facts.edges.key_at(arrival.edge), arrival.parent, depth), rank)
  }
}

// A frame keeps its first node.
fn Tree.add(edit self, node: Node, rank: Size) {
  proved require @is_indexed()
  claim @is_indexed() and (@nodes == old @nodes or @nodes == old @nodes + [node])
  claim every frame: Frame {
    @frames.has(frame) == ((old @frames).has(frame) or frame == node.frame())
  }

  if not @frames.add(node.frame()) { return }

  @nodes.push(node)
  @ranks.push(rank)
}

// Orders the paths of one length by their calls, first to last, and then by their receivers, last
// to first.
fn Tree.order(
  self,
  app: App,
  facts: Facts,
  arrival: Arrival,
) -> ((Size, CallId, RoutineId), Position, Size) {
  (call, target, receiver) = facts.edges.key_at(arrival.edge).source_order(app)
  ((@ranks[arrival.parent], call, target), receiver, arrival.parent)
}

// The edges' positions in the facts.
type EdgesByCaller = Map<Frame, List<Size>>

fn edges_by_caller(facts: Facts) -> EdgesByCaller {
  claim are_by_caller(facts, result)

  List.filled_by(facts.edges.size, id => Size(id)).group_by(id => facts.edges.key_at(id).caller)
}

fn path_to(app: App, facts: Facts, nodes: [Node], goal: Size) -> CallPath {
  proved require is_tree(app, facts, nodes), goal < nodes.size
  claim is_call_path(app, facts, result) and result.end() == nodes[goal].frame()
  claim result.edges.size == nodes[goal].depth()

  var at = goal, backward = List<Edge>()
  loop {
    invariant nodes[at].frame() == (backward.last()?.caller else nodes[goal].frame())
    invariant nodes[at].depth() + backward.size == nodes[goal].depth()
    invariant every i, edge in backward {
      facts.edges.has(edge)
        and edge.callee == if i == 0 { nodes[goal].frame() } else { backward[i - 1].caller }
    }

    match nodes[at] {
      :entry(entry) => return CallPath { entry, edges: backward.reversed() }
      :called(edge, parent, _) => {
        backward.push(edge)
        at = parent
      }
    }
  }
}
