// Counts the chains of calls that README.md defines, to tell how much work each recursion would be
// if it forgot nothing. Every count stops just past the limit.
import graph { Graph }
import ./app { AllocationId, App, CallId, RoutineId }
import ./facts { Edge }

// An edge, without its frames.
data Call { caller: Size, id: CallId, target: Size, receiver: AllocationId? }

// The routines that are in a recursion with more chains than the limit.
pub fn over_limit(app: App, edges: Set<Edge>, limit: Size) -> Set<RoutineId> {
  var distinct = Set<Call>()
  for edge in edges {
    (caller, target) = (Size(Int(edge.caller.routine)), Size(Int(edge.callee.routine)))
    distinct.add(Call { caller, id: edge.call, target, receiver: edge.receiver })
  }

  calls = distinct.keys()
  counter = Counter(app, calls, cap: limit + 1)
  of_one = counter.extend(calls, List.filled(app.routines.size, 0))
  of_two = counter.extend(calls, of_one)
  of_three = counter.extend(calls, of_two)

  ends = Set.of(calls.map(call => (Int(call.caller), Int(call.target))))
  callees = Graph.from_edges(app.routines.size, ends.keys()) else panic("each end is a routine")
  components = callees.strongly_connected_components()
  var recursions = Set<u32>(), from_outside = List.filled(components.count, 0)
  for call in calls {
    component = components.labels[call.target]
    if component == components.labels[call.caller] {
      recursions.add(component)
    } else {
      from_outside[component] += counter.starting_with(call, of_two)
    }
  }

  var found = Set<RoutineId>()
  for component in recursions {
    members = components.members(component)
    if have_more(callees, of_three, members, than: limit - from_outside[component]) {
      found.extend(members.map(member => RoutineId(Int(member))))
    }
  }

  found
}

// Whether more chains than this start in these routines, and in all that they lead to.
fn have_more(callees: Graph, chains: [Int], starts: [u32], than: Int) -> Bool {
  var seen = Set.of(starts), next = 0, total = 0
  while next < seen.size {
    routine = seen.key_at(next)
    total += chains[routine]
    if total > than { return true }

    seen.extend(callees.successors(routine))
    next += 1
  }

  false
}

type Counter {
  cap: Int,
  objects: List<Int>,  // by `new`, how many it stands for
  made: List<Int>,     // by routine, how many all its `new`s stand for
}

fn Counter.new(app: App, calls: [Call], cap: Int) -> Counter {
  ways = count_ways(app, calls, cap)
  var objects = List.filled(app.allocations.size, 0), made = List.filled(app.routines.size, 0)
  for id, routine in app.routines {
    for step in routine.steps {
      :allocate(_, allocation) = step else continue
      objects[Int(allocation)] = ways[id]
      made[id] = min(made[id] + ways[id], cap)
    }
  }

  Counter { cap, objects, made }
}

// Given the chains of up to some length that start in each routine, counts those of one step more.
fn Counter.extend(self, calls: [Call], shorter: [Int]) -> List<Int> {
  var chains = copy @made
  for call in calls {
    chains[call.caller] = min(chains[call.caller] + @starting_with(call, shorter), @cap)
  }

  chains
}

fn Counter.starting_with(self, call: Call, rest: [Int]) -> Int {
  receivers = if call.receiver is some(allocation) { @objects[Int(allocation)] } else { 1 }
  min(receivers * (1 + rest[call.target]), @cap)
}

// For each routine, in how many ways its three nearest calls can be chosen.
fn count_ways(app: App, calls: [Call], cap: Int) -> List<Int> {
  var ways = List.filled(app.routines.size, 1)
  for _ in 0..3 {
    var longer = List.filled(app.routines.size, 0)
    for entry in app.entry_points { longer[Int(entry)] = 1 }
    for call in calls {
      longer[call.target] = min(longer[call.target] + ways[call.caller], cap)
    }

    ways = longer
  }

  ways
}
