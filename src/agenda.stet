// The facts whose consequences have yet to be drawn, and the order to take them in.
//
// One call in the source can be made by a great many frames. Those edges are taken in rounds, each
// with twice as many as the last. So no recursion can keep the solver from seeing the rest of the
// app, and one look finds many routines that are costly.
import ./app { CallId, RoutineId }
import ./facts { Edge, Fact }

// Cheap edges have rounds of their own, which go first. Otherwise each use of a blurred helper
// would let in more of the recursion that has yet to be found.
pub type Agenda {
  due: List<Fact> = [],
  cheap: Rounds = Rounds {},
  dear: Rounds = Rounds {},
  edge_counts: Map<(CallId, RoutineId), EdgeCount> = Map(),  // by call and target
  call_counts: Map<RoutineId, Int> = Map(),                  // by target
  target_counts: Map<CallId, Int> = Map(),                   // by call
}

// If many classes each call a method that they all have, even one frame for each call and target is
// too many. So each pair has a rank, which multiplies its turns. That's the call's place among the
// target's calls, or the target's among the call's targets, whichever is earlier.
data EdgeCount { edges: Int = 0, rank: Int = 0 }

data Rounds {
  waiting: List<Waiting> = [],
  last_turn: Int = 1,  // that may be taken so far
}

data Waiting { fact: Fact, turn: Int }

spec fn Rounds.has(self, fact: Fact) -> Bool {
  any later in @waiting { later.fact == fact }
}

// Starts a round, and returns its facts.
fn Rounds.next(edit self) -> List<Fact> {
  claim every fact: Fact { (old self).has(fact) == (result.has(fact) or @has(fact)) }

  @last_turn *= 2
  due = @waiting.filter(later => later.turn <= @last_turn).map(later => later.fact)
  @waiting.retain(later => later.turn > @last_turn)
  due
}

pub spec fn Agenda.has(self, fact: Fact) -> Bool {
  @due.has(fact) or @cheap.has(fact) or @dear.has(fact)
}

pub fn Agenda.new() -> Agenda {
  claim every fact: Fact { not result.has(fact) }

  Agenda {}
}

pub fn Agenda.is_empty(self) -> Bool {
  claim if result {
    every fact: Fact { not @has(fact) }
  }

  @due.is_empty() and @cheap.waiting.is_empty() and @dear.waiting.is_empty()
}

pub fn Agenda.is_round_over(self) -> Bool { @due.is_empty() }

pub fn Agenda.push(edit self, fact: Fact) {
  claim every other: Fact { @has(other) == (other == fact or (old self).has(other)) }

  if fact is :calls(edge) {
    count = @count(edge)
    turn = count.edges * count.rank

    // A blurred method of a higher rank may be recursion too, unless it's known to be, and so has
    // no trail.
    is_cheap =
      edge.callee.context is :blurred(_) and (count.rank == 1 or edge.callee.trail.nearest is none)
    edit rounds = if is_cheap { @cheap } else { @dear }
    if turn > rounds.last_turn {
      rounds.waiting.push(Waiting { fact, turn })
      return
    }
  }

  @due.push(fact)
}

fn Agenda.count(edit self, edge: Edge) -> EdgeCount {
  claim identical(self, Agenda {
    ..old self,
    edge_counts: @edge_counts,
    call_counts: @call_counts,
    target_counts: @target_counts,
  })

  edit count = @edge_counts.get_or_insert((edge.call, edge.callee.routine), EdgeCount {})
  if count.edges == 0 {
    edit calls = @call_counts.get_or_insert(edge.callee.routine, 0)
    calls += 1
    edit targets = @target_counts.get_or_insert(edge.call, 0)
    targets += 1
    count.rank = min(calls, targets)
  }

  count.edges += 1
  count
}

pub fn Agenda.push_all(edit self, facts: [Fact]) {
  claim every fact: Fact { @has(fact) == (facts.has(fact) or (old self).has(fact)) }

  for fact in facts { @push(fact) }
}

// Starts the next round, if this one is over.
pub fn Agenda.pop(edit self) -> Fact {
  require not @is_empty()
  claim every fact: Fact { (old self).has(fact) == (fact == result or @has(fact)) }

  while @due.is_empty() {
    invariant every fact: Fact { @has(fact) == (old self).has(fact) }

    @due = if @cheap.waiting.is_empty() { @dear.next() } else { @cheap.next() }
  }

  @due.remove(@due.size - 1)
}
