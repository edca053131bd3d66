// Finds the files whose code leads to each use.
import graph { Graph }
import ./app { App, RoutineId }
import ./call_path { CallPath, frame_after, is_call_path }
import ./facts { Facts, Frame }
import ./review { uses_in }

pub type FilesByRoutine = Map<RoutineId, Set<Size>>

// Whether a path has a function or method from this file.
pub spec fn goes_through(app: App, path: CallPath, file: Size) -> Bool {
  any calls in 0..=path.edges.size { is_in(app, frame_after(path, calls), file) }
}

spec fn is_in(app: App, frame: Frame, file: Size) -> Bool {
  app.routines.get(Int(frame.routine)) is some(routine) and routine.at.file == file
}

// Whether a file is listed for each use that a path through it leads to.
pub spec fn is_listed(app: App, facts: Facts, found: FilesByRoutine, file: Size) -> Bool {
  every path: CallPath {
    if is_call_path(app, facts, path)
        and facts.frames.has(path.end())
        and goes_through(app, path, file) {
      has_file(app, found, path.end(), file)
    }
  }
}

spec fn has_file(app: App, found: FilesByRoutine, frame: Frame, file: Size) -> Bool {
  uses_in(app, frame).size == 0 or (found.get(frame.routine) is some(files) and files.has(file))
}

// For each running routine that has a use, the files on any call path to it. There's one search
// from each file, since callbacks that lead back to a menu would make one from each use slow.
pub fn find(app: App, facts: Facts) -> FilesByRoutine {
  claim every file: Size { is_listed(app, facts, result, file) }

  calls = call_graph(facts)
  by_file = frames_by_file(app, facts)
  var found = FilesByRoutine()
  for file, starts in by_file {
    invariant every done, _ in by_file { _rest.has(done) or is_listed(app, facts, found, done) }

    reached = reached_from(facts, calls, starts)
    add_file(edit found, app, facts, reached, file)
    proof file_is_listed(app, facts, reached, found, file)
  }

  prove every file: Size { by_file.has(file) or is_listed(app, facts, found, file) } by {
    if not by_file.has(file) { file_is_listed(app, facts, [], found, file) }
  }

  found
}

spec fn has_edges(facts: Facts, calls: Graph) -> Bool {
  calls.node_count == facts.frames.size and every edge in facts.edges {
    facts.frames.position(edge.caller) is some(caller)
      and facts.frames.position(edge.callee) is some(callee)
      and calls.has_edge(caller, u32.wrap(callee))
  }
}

// Its nodes are the frames' ids.
fn call_graph(facts: Facts) -> Graph {
  claim has_edges(facts, result)

  ends =
    facts.edges.map(edge => (Int(facts.frame_id(edge.caller)), Int(facts.frame_id(edge.callee))))
  Graph.from_edges(facts.frames.size, ends) else panic("each end is a frame's id")
}

fn frames_by_file(app: App, facts: Facts) -> Map<Size, List<Int>> {
  claim every frame in facts.frames {
    every file: Size {
      if is_in(app, frame, file) {
        facts.frames.position(frame) is some(id) and result.get(file) is some(ids) and ids.has(id)
      }
    }
  }

  ids = List.filled_by(facts.frames.size, id => Int(id))
  ids.group_by(id => app.routines[facts.frames.key_at(id).routine].at.file)
}

spec fn has_frame(facts: Facts, ids: [u32], frame: Frame) -> Bool {
  any id in ids { facts.frames.position(frame) == Int(id) }
}

spec fn has_callees(facts: Facts, ids: [u32]) -> Bool {
  every edge in facts.edges {
    if has_frame(facts, ids, edge.caller) { has_frame(facts, ids, edge.callee) }
  }
}

fn reached_from(facts: Facts, calls: Graph, starts: [Int]) -> List<u32> {
  proved require has_edges(facts, calls)
  claim has_callees(facts, result)
  claim every start in starts {
    any id in result { Int(id) == start }
  }

  calls.reachable(starts)
}

fn add_file(edit found: FilesByRoutine, app: App, facts: Facts, reached: [u32], file: Size) {
  claim every id in reached {
    Int(id) < facts.frames.size and has_file(app, found, facts.frames.key_at(id), file)
  }

  claim every frame: Frame {
    every other: Size {
      if has_file(app, old found, frame, other) { has_file(app, found, frame, other) }
    }
  }

  for id in reached {
    routine = facts.frames.key_at(id).routine
    if not app.routines[routine].uses.is_empty() { found.get_or_insert(routine, Set()).add(file) }
  }
}

proof fn file_is_listed(app: App, facts: Facts, reached: [u32], found: FilesByRoutine, file: Size) {
  require every edge in facts.edges { facts.frames.has(edge.caller) }, has_callees(facts, reached)
  require every frame in facts.frames {
    (if is_in(app, frame, file) { has_frame(facts, reached, frame) })
      and if has_frame(facts, reached, frame) { has_file(app, found, frame, file) }
  }

  claim is_listed(app, facts, found, file)

  prove every path: CallPath {
    if is_call_path(app, facts, path) and facts.frames.has(path.end()) {
      every count in 0..=path.edges.size {
        if is_in(app, frame_after(path, count), file) { has_frame(facts, reached, path.end()) }
      }
    }
  } by {
    prove every count in 0..=path.edges.size {
      if is_in(app, frame_after(path, count), file) { has_frame(facts, reached, path.end()) }
    } by {
      prove frame_after(path, count)
        == if count < path.edges.size { path.edges[count].caller } else { path.end() }
      end_is_reached(app, facts, reached, path, count)
    }
  }
}

proof fn end_is_reached(app: App, facts: Facts, reached: [u32], path: CallPath, count: Int) {
  require has_callees(facts, reached), is_call_path(app, facts, path), 0 <= count <= path.edges.size
  claim if has_frame(facts, reached, frame_after(path, count)) {
    has_frame(facts, reached, path.end())
  }

  decreases path.edges.size - count

  if count < path.edges.size { end_is_reached(app, facts, reached, path, count + 1) }
}
