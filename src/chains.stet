// Counts the chains that README.md defines, to tell how much work a recursion would be if it forgot
// nothing.
import ./app { AllocationId, App, CallId, RoutineId }
import ./facts { Edge }
import ./recursion { Recursion }
import ./routine_graph { RoutineGraph }

// A step of a chain that's a call. One arc of the routine graph can stand for thousands of these,
// so they're only worked out for an app that has recursion.
data CallStep { caller: RoutineId, call: CallId, target: RoutineId, receiver: AllocationId? }

// A count is exact if it's below the cap. Otherwise the real one is at least the cap too.
pub type Chains {
  cap: Int,
  starting: List<Int>,  // by routine, those that start in it
  entering: List<Int>,  // by routine, those that start with a call of it from another component
}

pub fn Chains.new(app: App, edges: Set<Edge>, graph: RoutineGraph, cap: Int) -> Chains {
  calls = call_steps(edges)
  counter = Counter(app, calls, cap)
  of_one = counter.extend(calls, List.filled(app.routines.size, 0))
  of_two = counter.extend(calls, of_one)

  var entering = List.filled(app.routines.size, 0)
  for call in calls {
    if graph.component(call.caller) != graph.component(call.target) {
      entering[Int(call.target)] += counter.starting_with(call, of_two)
    }
  }

  Chains { cap, starting: counter.extend(calls, of_two), entering }
}

// The chains that start with a call of a recursion, in it, or in any code that it leads to.
pub fn Chains.count(self, graph: RoutineGraph, recursion: Recursion) -> Int {
  from_outside = recursion.sum(routine => @entering[Int(routine)])
  from_outside + graph.sum_from(recursion, @starting, cap: @cap - from_outside)
}

fn call_steps(edges: Set<Edge>) -> List<CallStep> {
  var distinct = Set<CallStep>()
  for edge in edges {
    (caller, target) = (edge.caller.routine, edge.callee.routine)
    distinct.add(CallStep { caller, call: edge.call, target, receiver: edge.receiver })
  }

  distinct.keys()
}

type Counter {
  cap: Int,
  objects: List<Int>,  // by `new`, how many it stands for
  made: List<Int>,     // by routine, how many all its `new`s stand for
}

fn Counter.new(app: App, calls: [CallStep], cap: Int) -> Counter {
  ways = count_ways(app, calls, cap)
  var objects = List.filled(app.allocations.size, 0), made = List.filled(app.routines.size, 0)
  for id, routine in app.routines {
    for step in routine.steps {
      :allocate(_, allocation) = step else continue
      objects[Int(allocation)] = ways[id]
      made[id] = min(made[id] + ways[id], cap)
    }
  }

  Counter { cap, objects, made }
}

// Given the chains of up to some length that start in each routine, counts those of one step more.
fn Counter.extend(self, calls: [CallStep], shorter: [Int]) -> List<Int> {
  var chains = copy @made
  for call in calls {
    chains[Int(call.caller)] = min(chains[Int(call.caller)] + @starting_with(call, shorter), @cap)
  }

  chains
}

fn Counter.starting_with(self, call: CallStep, rest: [Int]) -> Int {
  receivers = if call.receiver is some(allocation) { @objects[Int(allocation)] } else { 1 }
  min(receivers * (1 + rest[Int(call.target)]), @cap)
}

// For each routine, in how many ways its three nearest calls can be chosen.
fn count_ways(app: App, calls: [CallStep], cap: Int) -> List<Int> {
  var ways = List.filled(app.routines.size, 1)
  for _ in 0..3 {
    var longer = List.filled(app.routines.size, 0)
    for entry in app.entry_points { longer[Int(entry)] = 1 }
    for call in calls {
      longer[Int(call.target)] = min(longer[Int(call.target)] + ways[Int(call.caller)], cap)
    }

    ways = longer
  }

  ways
}
