// Finds the shortest call path from an entry point to each frame that runs.
import ./app { App }
import ./facts { Edge, Facts, Frame }

pub data CallPath { entry: Frame, edges: List<Edge> }

pub fn CallPath.end(self) -> Frame { @edges.last()?.callee else @entry }

// Each frame's `parent` is the position of the frame that calls it, which comes earlier.
type Node = entry(Frame) | called(edge: Edge, parent: Size)

fn Node.frame(self) -> Frame {
  match self {
    :entry(frame) => frame
    :called(edge, _) => edge.callee
  }
}

// The nodes are in breadth-first order.
pub type CallTree { nodes: List<Node> }

pub fn CallTree.new(app: App, facts: Facts) -> CallTree {
  // Sorting makes the choice between equally short paths follow the source.
  edges_from = facts.edges.keys()
    .sorted_by(edge => (edge.call, edge.callee.routine))
    .group_by(edge => edge.caller)

  var nodes = app.entry_points.map(routine => Node.entry(Frame { routine, context: :entry }))
  var called = Set<Frame>(), parent: Size = 0
  while parent < nodes.size {
    if edges_from.get(nodes[parent].frame()) is some(edges) {
      for edge in edges {
        if called.add(edge.callee) { nodes.push(:called(edge, parent)) }
      }
    }

    parent += 1
  }

  CallTree { nodes }
}

// Returns a shortest path to a frame that passes the test, or none if there's no such frame.
pub fn CallTree.path_to(self, is_goal: fn(Frame) -> Bool) -> CallPath? {
  var at = try @nodes.find_where(node => is_goal(node.frame())), edges = List<Edge>()
  loop {
    match @nodes[at] {
      :entry(entry) => return CallPath { entry, edges: edges.reversed() }
      :called(edge, parent) => {
        edges.push(edge)
        at = parent
      }
    }
  }
}
