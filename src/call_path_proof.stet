// The invariants of the search for shortest paths, and why each level keeps them.
part of call_path

spec fn are_by_caller(facts: Facts, groups: EdgesByCaller) -> Bool {
  (every caller, ids in groups {
    every id in ids {
      id < facts.edges.size and facts.edges.key_at(id).caller == caller
    }
  })
    and every edge in facts.edges {
      facts.edges.position(edge) is some(id)
        and groups.get(edge.caller) is some(ids)
        and ids.has(id)
    }
}

spec fn is_tree(app: App, facts: Facts, nodes: [Node]) -> Bool {
  every i, node in nodes {
    match node {
      :entry(frame) => rulebook.is_initial(app, :runs(frame))
      :called(edge, parent, depth) => facts.edges.has(edge)
        and parent < i
        and nodes[parent].frame() == edge.caller
        and depth == nodes[parent].depth() + 1
    }
  }
}

// Whether each node ends a real path, and no path to its frame is shorter.
pub spec fn Tree.is_for(self, app: App, facts: Facts) -> Bool {
  is_tree(app, facts, @nodes)
    and @is_indexed()
    and every node in @nodes { is_least(app, facts, node.frame(), node.depth()) }
}

// Whether each frame is at its node's position.
spec fn Tree.is_indexed(self) -> Bool {
  @frames.size == @nodes.size
    and (every i, node in @nodes { @frames.position(node.frame()) == i })
    and every frame in @frames {
      @frames.position(frame) is some(i) and @nodes.get(i) is some(node) and node.frame() == frame
    }
}

// Whether the last level starts here and has this depth, and the tree lacks nothing up to it.
spec fn Tree.is_grown_to(self, app: App, facts: Facts, level_start: Size, depth: Int) -> Bool {
  @is_for(app, facts)
    and level_start <= @nodes.size
    and depth >= 0
    and (every i in level_start..@nodes.size { @nodes[i].depth() == depth })
    and (every routine in app.entry_points { @frames.has(Frame { routine, context: :entry }) })
    and @has_targets(facts, level_start)
    and @has_all_within(app, facts, depth)
}

// Whether the tree has all that its first nodes call.
spec fn Tree.has_targets(self, facts: Facts, count: Size) -> Bool {
  every i, node in @nodes {
    every edge in facts.edges {
      if i < count and edge.caller == node.frame() { @frames.has(edge.callee) }
    }
  }
}

// Whether the tree has every frame that's within so many calls of an entry point.
spec fn Tree.has_all_within(self, app: App, facts: Facts, depth: Int) -> Bool {
  every path: CallPath {
    if is_call_path(app, facts, path) {
      every calls in 0..=min(depth, path.edges.size) { @frames.has(frame_after(path, calls)) }
    }
  }
}

// Whether this is a way from the last level to this frame, which the tree lacks.
spec fn Tree.arrives(
  self,
  facts: Facts,
  level_start: Size,
  arrival: Arrival,
  frame: Frame,
) -> Bool {
  arrival.edge < facts.edges.size
    and level_start <= arrival.parent < @nodes.size
    and facts.edges.key_at(arrival.edge).caller == @nodes[arrival.parent].frame()
    and facts.edges.key_at(arrival.edge).callee == frame
    and not @frames.has(frame)
}

// Whether the arrivals lead to just the frames that the last level calls and the tree lacks.
spec fn Tree.is_next_level(self, facts: Facts, level_start: Size, arrivals: [Arrival]) -> Bool {
  (every arrival in arrivals {
    arrival.edge < facts.edges.size
      and @arrives(facts, level_start, arrival, facts.edges.key_at(arrival.edge).callee)
  })
    and every i in level_start..@nodes.size {
      every edge in facts.edges {
        if edge.caller == @nodes[i].frame() {
          @frames.has(edge.callee)
            or any arrival in arrivals { @arrives(facts, level_start, arrival, edge.callee) }
        }
      }
    }
}

// Whether the nodes are an earlier tree's and then those of these arrivals, in some order.
spec fn Tree.adds(self, facts: Facts, earlier: Tree, arrivals: [Arrival], depth: Int) -> Bool {
  @nodes.size >= earlier.nodes.size
    and (every i, node in earlier.nodes { @nodes[i] == node })
    and (every arrival in arrivals {
      arrival.edge < facts.edges.size and @frames.has(facts.edges.key_at(arrival.edge).callee)
    })
    and every i in earlier.nodes.size..@nodes.size {
      any arrival in arrivals {
        arrival.edge < facts.edges.size
          and @nodes[i] is :called(edge, parent, _)
          and edge == facts.edges.key_at(arrival.edge)
          and parent == arrival.parent
          and @nodes[i].depth() == depth
      }
    }
}

proof fn level_is_added(
  app: App,
  facts: Facts,
  before: Tree,
  level_start: Size,
  depth: Size,
  arrivals: [Arrival],
  after: Tree,
) {
  require before.is_grown_to(app, facts, level_start, depth)
  require before.is_next_level(facts, level_start, arrivals)
  require after.is_indexed(), after.adds(facts, before, arrivals, depth + 1)
  claim after.is_grown_to(app, facts, before.nodes.size, depth + 1)

  prove every frame in before.frames { after.frames.has(frame) }
  prove is_tree(app, facts, after.nodes)
  prove every frame: Frame {
    before.frames.has(frame) or is_least(app, facts, frame, depth + 1)
  }

  prove after.has_targets(facts, before.nodes.size)
  prove every path: CallPath {
    if is_call_path(app, facts, path) and depth < path.edges.size {
      after.frames.has(frame_after(path, depth + 1))
    }
  } by {
    prove before.frames.has(frame_after(path, depth))
  }
}

// A path that's shorter than the last level's ends at a node of an earlier level.
proof fn nearer_frames_are_earlier(
  app: App,
  facts: Facts,
  tree: Tree,
  level_start: Size,
  depth: Int,
) {
  require tree.is_grown_to(app, facts, level_start, depth)
  claim every path: CallPath {
    if is_call_path(app, facts, path) and path.edges.size < depth {
      tree.frames.position(path.end()) is some(i) and i < level_start
    }
  }
}
