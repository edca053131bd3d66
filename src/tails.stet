// Searches backward from a use, for the shortest path to it from every frame that has one. That
// takes no longer for one button among thousands than for a button alone.
import ./app { App, CallId, RoutineId }
import ./call_path { CallPath, frame_after, is_call_path }
import ./facts { Facts, FrameId }
import ./links { Link, LinksByCallee, is_of_kind }
import ./source { Position }

// The path from one frame, which goes on as its first callee's does. A goal's has no link. Among
// the tails of one length, the ranks order their calls, first to last, and their receivers, last to
// first. That's how call_path breaks ties.
pub data Tail {
  first: Link? = none,
  length: Size = 0,
  calls_rank: Size = 0,
  receivers_rank: Size = 0,
}

// By the id of the frame that each starts from.
pub type Tails = Map<FrameId, Tail>

// Whether each tail leads to the routine, by calls that the analysis found and no registration.
pub spec fn lead_to(app: App, facts: Facts, routine: RoutineId, tails: Tails) -> Bool {
  every id, tail in tails {
    match tail.first {
      none =>
        tail.length == 0 and id < facts.frames.size and facts.frames.key_at(id).routine == routine
      some(link) => link.is_real(app, facts, :direct)
        and link.caller == id
        and tails.get(link.callee) is some(rest)
        and tail.length == rest.length + 1
    }
  }
}

// Whether a path has no registration after its first calls.
pub spec fn is_direct_after(app: App, path: CallPath, calls: Int) -> Bool {
  every i, edge in path.edges { i < calls or is_of_kind(app, edge, :direct) }
}

// Whether there's a tail from where a path is after its first calls, and it's no longer than the
// rest of that path.
pub spec fn covers(facts: Facts, tails: Tails, path: CallPath, calls: Int) -> Bool {
  facts.frames.position(frame_after(path, calls)) is some(id)
    and has_within(tails, id, path.edges.size - calls)
}

spec fn has_within(tails: Tails, id: FrameId, length: Int) -> Bool {
  tails.get(id) is some(tail) and tail.length <= length
}

// Whether the callers of each frame that's nearer than this are at most one call further away.
spec fn has_callers(calls: LinksByCallee, tails: Tails, length: Int) -> Bool {
  every id, tail in tails {
    if tail.length < length and calls.get(id) is some(group) {
      every link in group { has_within(tails, link.caller, tail.length + 1) }
    }
  }
}

// Whether the tails cover the part of any path to the routine that's after its last registration.
pub spec fn miss_nothing(app: App, facts: Facts, routine: RoutineId, tails: Tails) -> Bool {
  every path: CallPath {
    if is_call_path(app, facts, path)
        and facts.frames.has(path.end())
        and path.end().routine == routine {
      every calls in 0..=path.edges.size {
        if is_direct_after(app, path, calls) { covers(facts, tails, path, calls) }
      }
    }
  }
}

pub fn search(
  app: App,
  facts: Facts,
  calls: LinksByCallee,
  routine: RoutineId,
  goals: [FrameId],
) -> Tails {
  proved require links.are_all(app, facts, :direct, calls), facts.are_frames_of(routine, goals)
  claim lead_to(app, facts, routine, result) and miss_nothing(app, facts, routine, result)

  var tails = Map.of(goals, goal => (goal, Tail {}))
  var level = copy goals, length: Size = 0
  while not level.is_empty() {
    invariant lead_to(app, facts, routine, tails) and has_callers(calls, tails, length)
    invariant every goal in goals { has_within(tails, goal, 0) }
    invariant every id, tail in tails {
      tail.length < length or (tail.length == length and level.has(id))
    }

    invariant every id in level { tails.get(id) is some(tail) and tail.length == length }

    firsts = first_links(calls, tails, level)
    length += 1
    add_level(edit tails, firsts, length)
    level = firsts.keys()
  }

  prove every path: CallPath {
    if is_call_path(app, facts, path)
        and facts.frames.has(path.end())
        and path.end().routine == routine {
      every count in 0..=path.edges.size {
        if is_direct_after(app, path, count) { covers(facts, tails, path, count) }
      }
    }
  } by {
    prove covers(facts, tails, path, path.edges.size)
    prove every count in 0..=path.edges.size {
      if is_direct_after(app, path, count) { covers(facts, tails, path, count) }
    } by {
      covers_backward(app, facts, calls, tails, length, path, count)
    }
  }

  tails
}

proof fn covers_backward(
  app: App,
  facts: Facts,
  calls: LinksByCallee,
  tails: Tails,
  length: Int,
  path: CallPath,
  count: Int,
) {
  require links.are_all(app, facts, :direct, calls), has_callers(calls, tails, length)
  require every _, tail in tails { tail.length < length }
  require is_call_path(app, facts, path), covers(facts, tails, path, path.edges.size)
  require 0 <= count <= path.edges.size, is_direct_after(app, path, count)
  claim covers(facts, tails, path, count)
  decreases path.edges.size - count

  if count < path.edges.size {
    covers_backward(app, facts, calls, tails, length, path, count + 1)
    prove links.has_edge(facts, calls, path.edges[count])
  }
}

// For each caller of these frames that has no tail yet, the best link to start one with.
fn first_links(calls: LinksByCallee, tails: Tails, level: [FrameId]) -> Map<FrameId, Link> {
  claim every caller, link in result {
    link.caller == caller and is_new_link(calls, tails, level, link)
  }

  claim every callee in level { has_all_callers(calls, tails, result, callee) }

  var firsts = Map<FrameId, Link>()
  for done, callee in level {
    group = calls.get(callee) else continue
    for tried, link in group {
      invariant every i in 0..done { has_all_callers(calls, tails, firsts, level[i]) }
      invariant every i in 0..tried { tails.has(group[i].caller) or firsts.has(group[i].caller) }

      if tails.has(link.caller) { continue }
      if firsts.get(link.caller) is some(best) and order(tails, best) <= order(tails, link) {
        continue
      }

      firsts[link.caller] = link
    }
  }

  firsts
}

spec fn is_new_link(calls: LinksByCallee, tails: Tails, level: [FrameId], link: Link) -> Bool {
  not tails.has(link.caller)
    and any callee in level { calls.get(callee) is some(group) and group.has(link) }
}

spec fn has_all_callers(
  calls: LinksByCallee,
  tails: Tails,
  firsts: Map<FrameId, Link>,
  callee: FrameId,
) -> Bool {
  group = calls.get(callee) else return true
  every link in group { tails.has(link.caller) or firsts.has(link.caller) }
}

fn add_level(edit tails: Tails, firsts: Map<FrameId, Link>, length: Size) {
  claim every id: FrameId {
    if firsts.get(id) is some(link) {
      tails.get(id) is some(tail) and tail.first == link and tail.length == length
    } else {
      tails.get(id) == (old tails).get(id)
    }
  }

  orders = firsts.values().map(link => order(tails, link))
  calls = orders.map(order => order.0).sorted()
  receivers = orders.map(order => order.1).sorted()
  for caller, link in firsts {
    (by_calls, by_receivers) = order(tails, link)
    tails[caller] = Tail {
      first: link,
      length,
      calls_rank: calls.partition_point(other => other < by_calls),
      receivers_rank: receivers.partition_point(other => other < by_receivers),
    }
  }
}

// Orders the tails that start with these links, by their calls and then by their receivers.
fn order(tails: Tails, link: Link) -> ((CallId, RoutineId, Size), (Size, Position)) {
  (call, target, receiver) = link.source_order
  rest = tails[link.callee]
  ((call, target, rest.calls_rank), (rest.receivers_rank, receiver))
}

// Goes on from the end of a path to the routine.
pub fn finish(
  app: App,
  facts: Facts,
  routine: RoutineId,
  tails: Tails,
  head: CallPath,
) -> CallPath {
  proved require lead_to(app, facts, routine, tails), is_call_path(app, facts, head)
  claim is_call_path(app, facts, result) and result.end().routine == routine
  claim continues(app, result, head)
  claim facts.frames.position(head.end()) is some(id)
    and tails.get(id) is some(tail)
    and result.edges.size == head.edges.size + tail.length

  var path = CallPath { entry: head.entry, edges: [] }, at = facts.frame_id(head.end())
  spec start = at

  // The paths are all kept until they're worded, so spare room in them would add up.
  path.edges.reserve(head.edges.size + tails[at].length)
  path.edges.extend(head.edges)
  while tails[at].first is some(link) {
    // This is why the path is a real one, and keeps its trigger.
    invariant is_call_path(app, facts, path) and continues(app, path, head)
    invariant facts.frames.position(path.end()) == at
    invariant if tails.get(at) is some(rest) {
      tails.get(start) is some(tail)
        and path.edges.size + rest.length == head.edges.size + tail.length
    }

    path.edges.push(facts.edges.key_at(link.edge))
    at = link.callee
  }

  path
}

// Whether a path starts as another does, and has no further registration.
pub spec fn continues(app: App, path: CallPath, head: CallPath) -> Bool {
  path.entry == head.entry
    and (every i, edge in head.edges { path.edges.get(i) == edge })
    and is_direct_after(app, path, head.edges.size)
}
