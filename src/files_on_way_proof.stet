// Why a search from a routine, or from a file, lists all that it should.
part of files_on_way

spec fn are_by_file(app: App, facts: Facts, by_file: FramesByFile) -> Bool {
  (every _, ids in by_file {
    every id in ids { id < facts.frames.size }
  })
    and every frame in facts.frames {
      every file: Size {
        if is_in(app, frame, file) {
          by_file.get(file) is some(ids) and has_frame(facts, ids, frame)
        }
      }
    }
}

proof fn routine_is_done(
  app: App,
  facts: Facts,
  reached: [FrameId],
  found: FilesByRoutine,
  routine: RoutineId,
) {
  require is_closed(facts, reached, :backward)
  require every frame in facts.frames {
    if frame.routine == routine { has_frame(facts, reached, frame) }
  }

  require every frame: Frame {
    every file: Size {
      if has_frame(facts, reached, frame) and is_in(app, frame, file) {
        has_file(found, routine, file)
      }
    }
  }

  claim every file: Size { is_listed(app, facts, found, routine, file) }

  paths_are_followed(app, facts, reached, :backward)
}

proof fn file_is_done(
  app: App,
  facts: Facts,
  reached: [FrameId],
  found: FilesByRoutine,
  file: Size,
) {
  require every edge in facts.edges { facts.frames.has(edge.caller) }
  require is_closed(facts, reached, :forward)
  require every frame in facts.frames {
    (if is_in(app, frame, file) { has_frame(facts, reached, frame) })
      and if has_frame(facts, reached, frame) and uses_in(app, frame).size > 0 {
        has_file(found, frame.routine, file)
      }
  }

  claim every routine: RoutineId { is_listed(app, facts, found, routine, file) }

  paths_are_followed(app, facts, reached, :forward)
}

// No path goes through a file that has no frame.
proof fn other_files_are_done(
  app: App,
  facts: Facts,
  targets: FrameGraph,
  by_file: FramesByFile,
  found: FilesByRoutine,
) {
  require targets.is_for(facts), are_by_file(app, facts, by_file)
  claim every file: Size {
    by_file.has(file) or every routine: RoutineId { is_listed(app, facts, found, routine, file) }
  } by {
    if not by_file.has(file) { file_is_done(app, facts, [], found, file) }
  }
}

// Whether a search gets from where a path is after its first calls to its end, or back from there.
spec fn follows(
  facts: Facts,
  reached: [FrameId],
  direction: Direction,
  path: CallPath,
  calls: Int,
) -> Bool {
  has_middle = has_frame(facts, reached, frame_after(path, calls))
  has_end = has_frame(facts, reached, path.end())
  if direction is :forward { has_end or not has_middle } else { has_middle or not has_end }
}

proof fn paths_are_followed(app: App, facts: Facts, reached: [FrameId], direction: Direction) {
  require is_closed(facts, reached, direction)
  claim every path: CallPath {
    if is_call_path(app, facts, path) {
      every calls in 0..=path.edges.size { follows(facts, reached, direction, path, calls) }
    }
  } by {
    prove every calls in 0..=path.edges.size {
      follows(facts, reached, direction, path, calls)
    } by {
      path_is_followed(app, facts, reached, direction, path, calls)
    }
  }
}

proof fn path_is_followed(
  app: App,
  facts: Facts,
  reached: [FrameId],
  direction: Direction,
  path: CallPath,
  calls: Int,
) {
  require is_closed(facts, reached, direction), is_call_path(app, facts, path)
  require 0 <= calls <= path.edges.size
  claim follows(facts, reached, direction, path, calls)
  decreases path.edges.size - calls

  if calls < path.edges.size {
    path_is_followed(app, facts, reached, direction, path, calls + 1)
  }
}
