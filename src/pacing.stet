// Gives each edge its turn on the agenda. The later its turn, the more rounds it waits.
//
// Turns never change what's found. They let the solver see all of an app's recursion before it has
// done much work on any. Otherwise each new start finds only a little more, at twice the cost. Each
// rule here is for an app in test/recursive_apps.sh, which blows up without it.
//
// 1. The edges of one call and target take turns, so the first goes soon and the thousandth late.
//    Otherwise the first of "24 recursive passes" takes all the time, and the rest aren't found.
// 2. Their turns are further apart if the call has many targets and the target has many calls.
//    Otherwise each step of "a state machine" gets a frame for every step that may call it, before
//    the next step is found.
// 3. Edges that can't add much work have a lane of their own, which goes first. Otherwise, in "a
//    state machine whose steps share helpers", each round that's started for the sake of a helper
//    also lets in more frames of the steps that aren't yet known to be costly.
import ./app { CallId, RoutineId }
import ./facts { Edge }

pub type Lane = cheap | dear
pub data Turn { lane: Lane, number: Int }

pub type Pacing {
  costly: Set<RoutineId>,
  pairs: Map<(CallId, RoutineId), Pair> = Map(),
  crowds: Crowds = Crowds {},
}

// A call in the source, with one of its targets. Its edges have turns that are `stride` apart.
data Pair { stride: Int, last_turn: Int = 0 }

pub fn Pacing.new(take costly: Set<RoutineId>) -> Pacing { Pacing { costly } }

pub fn Pacing.next_turn(edit self, edge: Edge) -> Turn {
  (call, target) = (edge.call, edge.callee.routine)
  edit pair =
    @pairs.get_or_insert_by((call, target), () => Pair { stride: @crowds.join(call, target) })
  pair.last_turn += pair.stride
  Turn { lane: lane_for(edge, pair.stride, @costly), number: pair.last_turn }
}

// A blurred target has few frames. But one in a crowd may be part of a recursion that has yet to be
// found, so it's only cheap once it's known to be costly, and forgets its calls too.
fn lane_for(edge: Edge, stride: Int, costly: Set<RoutineId>) -> Lane {
  if edge.callee.context is not :blurred(_) { return :dear }
  if stride == 1 or costly.has(edge.callee.routine) { :cheap } else { :dear }
}

// How many pairs each target and each call is in so far.
type Crowds {
  calls_by_target: Map<RoutineId, Int> = Map(),
  targets_by_call: Map<CallId, Int> = Map(),
}

// Counts a new pair, and returns the size of the smaller of its two crowds. That's 1 for any call
// of a function, and for a method that only one place calls.
fn Crowds.join(edit self, call: CallId, target: RoutineId) -> Int {
  edit calls = @calls_by_target.get_or_insert(target, 0)
  calls += 1
  edit targets = @targets_by_call.get_or_insert(call, 0)
  targets += 1
  min(calls, targets)
}
