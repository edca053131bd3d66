// Finds the files whose code leads to each use.
part files_on_way_proof

import ./app { App, RoutineId }
import ./call_path { CallPath, frame_after, is_call_path }
import ./facts { Direction, Facts, Frame, FrameId, FramesByRoutine }
import ./frame_graph { FrameGraph, has_frame, is_closed }
import ./review { uses_in }

pub type FilesByRoutine = Map<RoutineId, Set<Size>>
type FramesByFile = Map<Size, List<FrameId>>

// Whether a path has a function or method from this file.
pub spec fn goes_through(app: App, path: CallPath, file: Size) -> Bool {
  any calls in 0..=path.edges.size { is_in(app, frame_after(path, calls), file) }
}

spec fn is_in(app: App, frame: Frame, file: Size) -> Bool {
  app.routines.get(Int(frame.routine)) is some(routine) and routine.at.file == file
}

// Whether a file is listed for a routine, if a path through it leads to a use there.
pub spec fn is_listed(
  app: App,
  facts: Facts,
  found: FilesByRoutine,
  routine: RoutineId,
  file: Size,
) -> Bool {
  every path: CallPath {
    if is_call_path(app, facts, path)
        and facts.frames.has(path.end())
        and path.end().routine == routine
        and uses_in(app, path.end()).size > 0
        and goes_through(app, path, file) {
      has_file(found, routine, file)
    }
  }
}

spec fn has_file(found: FilesByRoutine, routine: RoutineId, file: Size) -> Bool {
  found.get(routine) is some(files) and files.has(file)
}

pub spec fn are_all_listed(app: App, facts: Facts, found: FilesByRoutine) -> Bool {
  every routine: RoutineId {
    every file: Size { is_listed(app, facts, found, routine, file) }
  }
}

// For each running routine that has a use, the files on any call path to it. One search may cover
// the whole app, so they start from the files or from those routines, whichever are fewer.
pub fn find(app: App, facts: Facts, running: FramesByRoutine) -> FilesByRoutine {
  proved require facts.are_by_routine(running)
  claim are_all_listed(app, facts, result)

  by_file = frames_by_file(app, facts)
  if running.count((routine, _) => has_a_use(app, routine)) < by_file.size {
    from_uses(app, facts, running)
  } else {
    from_files(app, facts, by_file)
  }
}

fn from_uses(app: App, facts: Facts, running: FramesByRoutine) -> FilesByRoutine {
  proved require facts.are_by_routine(running)
  claim are_all_listed(app, facts, result)

  callers = FrameGraph(facts, :backward)
  var found = FilesByRoutine()
  for routine, frames in running {
    invariant every done: RoutineId {
      every file: Size { _rest.has(done) or is_listed(app, facts, found, done, file) }
    }

    if not has_a_use(app, routine) { continue }

    reached = callers.reached_from(facts, frames)
    found[routine] = files_of(app, facts, reached)
    proof routine_is_done(app, facts, reached, found, routine)
  }

  found
}

fn from_files(app: App, facts: Facts, by_file: FramesByFile) -> FilesByRoutine {
  proved require are_by_file(app, facts, by_file)
  claim are_all_listed(app, facts, result)

  targets = FrameGraph(facts, :forward)
  var found = FilesByRoutine()
  proof other_files_are_done(app, facts, targets, by_file, found)
  for file, frames in by_file {
    invariant every routine: RoutineId {
      every done: Size {
        _rest.has(done) or is_listed(app, facts, found, routine, done)
      }
    }

    reached = targets.reached_from(facts, frames)
    add_file(edit found, app, facts, reached, file)
    proof file_is_done(app, facts, reached, found, file)
  }

  found
}

fn has_a_use(app: App, routine: RoutineId) -> Bool { not app.routines[routine].uses.is_empty() }

fn file_of(app: App, facts: Facts, id: FrameId) -> Size {
  app.routines[facts.frames.key_at(id).routine].at.file
}

fn frames_by_file(app: App, facts: Facts) -> FramesByFile {
  claim are_by_file(app, facts, result)

  facts.frame_ids().group_by(id => file_of(app, facts, id))
}

fn files_of(app: App, facts: Facts, ids: [FrameId]) -> Set<Size> {
  claim every frame: Frame {
    every file: Size {
      if has_frame(facts, ids, frame) and is_in(app, frame, file) { result.has(file) }
    }
  }

  Set.of(ids.map(id => file_of(app, facts, id)))
}

// Lists a file for each of these frames' routines that has a use.
fn add_file(edit found: FilesByRoutine, app: App, facts: Facts, ids: [FrameId], file: Size) {
  claim every id in ids {
    id < facts.frames.size
      and (uses_in(app, facts.frames.key_at(id)).size == 0
        or has_file(found, facts.frames.key_at(id).routine, file))
  }

  claim every routine: RoutineId {
    every other: Size {
      if has_file(old found, routine, other) { has_file(found, routine, other) }
    }
  }

  for id in ids {
    routine = facts.frames.key_at(id).routine
    if has_a_use(app, routine) { found.get_or_insert(routine, Set()).add(file) }
  }
}
