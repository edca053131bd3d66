// Finds the files whose code leads to each use.
import graph { Graph }
import ./app { App, RoutineId }
import ./call_path { CallPath, frame_after, is_call_path }
import ./facts { Direction, Edge, Facts, Frame }
import ./review { uses_in }

pub type FilesByRoutine = Map<RoutineId, Set<Size>>

// Whether a path has a function or method from this file.
pub spec fn goes_through(app: App, path: CallPath, file: Size) -> Bool {
  any calls in 0..=path.edges.size { is_in(app, frame_after(path, calls), file) }
}

spec fn is_in(app: App, frame: Frame, file: Size) -> Bool {
  app.routines.get(Int(frame.routine)) is some(routine) and routine.at.file == file
}

// Whether a file is listed for each use that a path through it leads to.
pub spec fn is_listed(app: App, facts: Facts, found: FilesByRoutine, file: Size) -> Bool {
  every path: CallPath {
    if is_call_path(app, facts, path)
        and facts.frames.has(path.end())
        and goes_through(app, path, file) {
      has_file(app, found, path.end(), file)
    }
  }
}

spec fn has_file(app: App, found: FilesByRoutine, frame: Frame, file: Size) -> Bool {
  uses_in(app, frame).size == 0 or (found.get(frame.routine) is some(files) and files.has(file))
}

// For each running routine that has a use, the files on any call path to it. One search may cover
// the whole app, so they start from the files or from those routines, whichever are fewer.
pub fn find(app: App, facts: Facts) -> FilesByRoutine {
  claim every file: Size { is_listed(app, facts, result, file) }

  by_file = frames_by_file(app, facts)
  by_routine = frames_with_uses(app, facts)
  if by_routine.size < by_file.size {
    from_uses(app, facts, by_routine)
  } else {
    from_files(app, facts, by_file)
  }
}

type FramesByFile = Map<Size, List<Int>>
type FramesByRoutine = Map<RoutineId, List<Int>>

fn from_uses(app: App, facts: Facts, by_routine: FramesByRoutine) -> FilesByRoutine {
  proved require has_uses(app, facts, by_routine)
  claim every file: Size { is_listed(app, facts, result, file) }

  callers = call_graph(facts, :backward)
  var found = FilesByRoutine()
  for routine, goals in by_routine {
    invariant every done, _ in by_routine { _rest.has(done) or has_ways(app, facts, found, done) }

    reached = reached_from(facts, callers, :backward, goals)
    files = files_of(app, facts, reached)
    proof ways_are_found(app, facts, reached, files, routine)
    found[routine] = files
  }

  found
}

// Whether a routine has each file that's on a path to it.
spec fn has_ways(app: App, facts: Facts, found: FilesByRoutine, routine: RoutineId) -> Bool {
  found.get(routine) is some(files) and are_ways(app, facts, files, routine)
}

spec fn are_ways(app: App, facts: Facts, files: Set<Size>, routine: RoutineId) -> Bool {
  every path: CallPath {
    every file: Size {
      if is_call_path(app, facts, path)
          and facts.frames.has(path.end())
          and path.end().routine == routine
          and goes_through(app, path, file) {
        files.has(file)
      }
    }
  }
}

fn files_of(app: App, facts: Facts, ids: [u32]) -> Set<Size> {
  claim every frame: Frame {
    every file: Size {
      if has_frame(facts, ids, frame) and is_in(app, frame, file) { result.has(file) }
    }
  }

  Set.of(ids.map(id => app.routines[facts.frames.key_at(id).routine].at.file))
}

fn from_files(app: App, facts: Facts, by_file: FramesByFile) -> FilesByRoutine {
  proved require has_files(app, facts, by_file)
  claim every file: Size { is_listed(app, facts, result, file) }

  calls = call_graph(facts, :forward)
  var found = FilesByRoutine()
  for file, starts in by_file {
    invariant every done, _ in by_file { _rest.has(done) or is_listed(app, facts, found, done) }

    reached = reached_from(facts, calls, :forward, starts)
    add_file(edit found, app, facts, reached, file)
    proof file_is_listed(app, facts, reached, found, file)
  }

  prove every file: Size { by_file.has(file) or is_listed(app, facts, found, file) } by {
    if not by_file.has(file) { file_is_listed(app, facts, [], found, file) }
  }

  found
}

fn ends(edge: Edge, direction: Direction) -> (Frame, Frame) {
  if direction is :forward { (edge.caller, edge.callee) } else { (edge.callee, edge.caller) }
}

spec fn has_edges(facts: Facts, calls: Graph, direction: Direction) -> Bool {
  calls.node_count == facts.frames.size and every edge in facts.edges {
    facts.frames.position(ends(edge, direction).0) is some(from)
      and facts.frames.position(ends(edge, direction).1) is some(to)
      and calls.has_edge(from, u32.wrap(to))
  }
}

// Its nodes are the frames' ids.
fn call_graph(facts: Facts, direction: Direction) -> Graph {
  claim has_edges(facts, result, direction)

  ids = facts.edges.map(edge => {
    (from, to) = ends(edge, direction)
    (Int(facts.frame_id(from)), Int(facts.frame_id(to)))
  })

  Graph.from_edges(facts.frames.size, ids) else panic("each end is a frame's id")
}

spec fn has_files(app: App, facts: Facts, by_file: FramesByFile) -> Bool {
  every frame in facts.frames {
    every file: Size {
      if is_in(app, frame, file) {
        facts.frames.position(frame) is some(id) and by_file.get(file) is some(ids) and ids.has(id)
      }
    }
  }
}

fn frames_by_file(app: App, facts: Facts) -> FramesByFile {
  claim has_files(app, facts, result)

  ids = List.filled_by(facts.frames.size, id => Int(id))
  ids.group_by(id => app.routines[facts.frames.key_at(id).routine].at.file)
}

// Whether each routine that runs and has a use is there, and each that's there has all its frames.
spec fn has_uses(app: App, facts: Facts, by_routine: FramesByRoutine) -> Bool {
  every frame in facts.frames {
    match by_routine.get(frame.routine) {
      some(ids) => facts.frames.position(frame) is some(id) and ids.has(id)
      none => uses_in(app, frame).size == 0
    }
  }
}

fn frames_with_uses(app: App, facts: Facts) -> FramesByRoutine {
  claim has_uses(app, facts, result)

  ids = List.filled_by(facts.frames.size, id => Int(id))
  var by_routine = ids.group_by(id => facts.frames.key_at(id).routine)
  by_routine.retain((routine, _) => not app.routines[routine].uses.is_empty())
  by_routine
}

spec fn has_frame(facts: Facts, ids: [u32], frame: Frame) -> Bool {
  any id in ids { facts.frames.position(frame) == Int(id) }
}

spec fn is_closed(facts: Facts, ids: [u32], direction: Direction) -> Bool {
  every edge in facts.edges {
    if has_frame(facts, ids, ends(edge, direction).0) {
      has_frame(facts, ids, ends(edge, direction).1)
    }
  }
}

fn reached_from(facts: Facts, calls: Graph, direction: Direction, starts: [Int]) -> List<u32> {
  proved require has_edges(facts, calls, direction)
  claim is_closed(facts, result, direction)
  claim every start in starts {
    any id in result { Int(id) == start }
  }

  calls.reachable(starts)
}

fn add_file(edit found: FilesByRoutine, app: App, facts: Facts, reached: [u32], file: Size) {
  claim every id in reached {
    Int(id) < facts.frames.size and has_file(app, found, facts.frames.key_at(id), file)
  }

  claim every frame: Frame {
    every other: Size {
      if has_file(app, old found, frame, other) { has_file(app, found, frame, other) }
    }
  }

  for id in reached {
    routine = facts.frames.key_at(id).routine
    if not app.routines[routine].uses.is_empty() { found.get_or_insert(routine, Set()).add(file) }
  }
}

proof fn file_is_listed(app: App, facts: Facts, reached: [u32], found: FilesByRoutine, file: Size) {
  require every edge in facts.edges { facts.frames.has(edge.caller) },
    is_closed(facts, reached, :forward)
  require every frame in facts.frames {
    (if is_in(app, frame, file) { has_frame(facts, reached, frame) })
      and if has_frame(facts, reached, frame) { has_file(app, found, frame, file) }
  }

  claim is_listed(app, facts, found, file)

  prove every path: CallPath {
    if is_call_path(app, facts, path) and facts.frames.has(path.end()) {
      every count in 0..=path.edges.size {
        if is_in(app, frame_after(path, count), file) { has_frame(facts, reached, path.end()) }
      }
    }
  } by {
    prove every count in 0..=path.edges.size {
      if is_in(app, frame_after(path, count), file) { has_frame(facts, reached, path.end()) }
    } by {
      prove frame_after(path, count)
        == if count < path.edges.size { path.edges[count].caller } else { path.end() }
      end_is_reached(app, facts, reached, path, count)
    }
  }
}

proof fn end_is_reached(app: App, facts: Facts, reached: [u32], path: CallPath, count: Int) {
  require is_closed(facts, reached, :forward),
    is_call_path(app, facts, path),
    0 <= count <= path.edges.size
  claim if has_frame(facts, reached, frame_after(path, count)) {
    has_frame(facts, reached, path.end())
  }

  decreases path.edges.size - count

  if count < path.edges.size { end_is_reached(app, facts, reached, path, count + 1) }
}

proof fn ways_are_found(
  app: App,
  facts: Facts,
  reached: [u32],
  files: Set<Size>,
  routine: RoutineId,
) {
  require is_closed(facts, reached, :backward)
  require every frame in facts.frames {
    if frame.routine == routine { has_frame(facts, reached, frame) }
  }

  require every frame: Frame {
    every file: Size {
      if has_frame(facts, reached, frame) and is_in(app, frame, file) { files.has(file) }
    }
  }

  claim are_ways(app, facts, files, routine)

  prove every path: CallPath {
    if is_call_path(app, facts, path) and has_frame(facts, reached, path.end()) {
      every count in 0..=path.edges.size { has_frame(facts, reached, frame_after(path, count)) }
    }
  } by {
    prove every count in 0..=path.edges.size {
      has_frame(facts, reached, frame_after(path, count))
    } by {
      way_is_reached(app, facts, reached, path, count)
    }
  }
}

proof fn way_is_reached(app: App, facts: Facts, reached: [u32], path: CallPath, count: Int) {
  require is_closed(facts, reached, :backward), is_call_path(app, facts, path)
  require has_frame(facts, reached, path.end()), 0 <= count <= path.edges.size
  claim has_frame(facts, reached, frame_after(path, count))
  decreases path.edges.size - count

  if count < path.edges.size { way_is_reached(app, facts, reached, path, count + 1) }
}
