// Works out slowly, from README.md's words, which code is recursive and which of that is costly. It
// takes only the calls from the real analysis.
import ../app { AllocationId, App, CallId, RoutineId }
import ../facts { Facts }

// README.md's definition: the routines that their own targets lead to.
pub fn recursive_routines(facts: Facts) -> Set<RoutineId> {
  Set.of(facts.frames.map(frame => frame.routine)).filter(routine => {
    made = facts.edges.filter(edge => edge.caller.routine == routine)
    led_to(facts, Set.of(made.map(edge => edge.callee.routine))).has(routine)
  })
}

// These routines, and all that they lead to.
pub fn led_to(facts: Facts, starts: Set<RoutineId>) -> Set<RoutineId> {
  calls = Set.of(facts.edges.map(edge => (edge.caller.routine, edge.callee.routine)))
  var reached = copy starts, size = 0
  while replace(edit size, reached.size) < reached.size {
    for (caller, target) in calls {
      if reached.has(caller) { reached.add(target) }
    }
  }

  reached
}

// A call and one of its targets. A method call is listed once for each `new` of its receivers.
data Found { caller: RoutineId, call: CallId, target: RoutineId, receiver: AllocationId? }

// README.md's count of chains, with no shortcut but that it stops once it's over the limit.
type Tally { app: App, calls: List<Found>, objects: Map<AllocationId, Int> = Map() }

fn Tally.new(app: App, facts: Facts) -> Tally {
  calls = facts.edges.map(edge => Found {
    caller: edge.caller.routine,
    call: edge.call,
    target: edge.callee.routine,
    receiver: edge.receiver,
  })

  var tally = Tally { app, calls: Set.of(calls).keys() }
  for id: RoutineId, routine in app.routines {
    ways = tally.ways_to(id, 3)
    for step in routine.steps {
      if step is :allocate(_, allocation) { tally.objects[allocation] = ways }
    }
  }

  tally
}

// A routine has fewer nearest calls than this only from an entry point.
fn Tally.ways_to(self, routine: RoutineId, calls: Int) -> Int {
  if calls == 0 { return 1 }

  var ways = @app.entry_points.count(entry => entry == routine)
  for call in @calls {
    if call.target == routine and ways <= 1000 { ways += @ways_to(call.caller, calls - 1) }
  }

  ways
}

fn Tally.chains_in(self, routine: RoutineId, length: Int) -> Int {
  if length == 0 { return 0 }

  var chains = 0
  for step in @app.routines[routine].steps {
    if step is :allocate(_, allocation) { chains += @objects[allocation] }
  }

  for call in @calls {
    if call.caller == routine and chains <= 1000 { chains += @chains_from(call, length) }
  }

  chains
}

fn Tally.chains_from(self, call: Found, length: Int) -> Int {
  (call.receiver.map(id => @objects[id]) else 1) * (1 + @chains_in(call.target, length - 1))
}

pub fn costly_routines(app: App, facts: Facts) -> Set<RoutineId> {
  tally = Tally(app, facts)
  recursive = recursive_routines(facts)
  after = Map.of(recursive.keys(), routine => (routine, led_to(facts, Set.of([routine]))))
  recursive.filter(routine => {
    recursion = recursive.filter(other => after[routine].has(other) and after[other].has(routine))
    into = tally.calls.filter(call => recursion.has(call.target) and not recursion.has(call.caller))
    into.sum(call => tally.chains_from(call, 3))
        + after[routine].keys().sum(start => tally.chains_in(start, 3))
      > 1000
  })
}
