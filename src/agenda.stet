// The facts whose consequences have yet to be drawn, and the order to take them in.
//
// One call in the source can be made by a great many frames. Those edges are taken in rounds, each
// with twice as many as the last. So no recursion can keep the solver from seeing the rest of the
// app, and one look finds many routines that should be forgetful.
import ./app { CallId, RoutineId }
import ./facts { Fact }

pub type Agenda {
  due: List<Fact> = [],
  waiting: List<Waiting> = [],
  edge_counts: Map<(CallId, RoutineId), Int> = Map(),  // by call and target
  share: Int = 1,                                      // how many of each may be taken so far
}

data Waiting { fact: Fact, turn: Int }

pub spec fn Agenda.has(self, fact: Fact) -> Bool {
  @due.has(fact) or any later in @waiting { later.fact == fact }
}

pub fn Agenda.new() -> Agenda {
  claim every fact: Fact { not result.has(fact) }

  Agenda {}
}

pub fn Agenda.is_empty(self) -> Bool {
  claim if result {
    every fact: Fact { not @has(fact) }
  }

  @due.is_empty() and @waiting.is_empty()
}

pub fn Agenda.is_round_over(self) -> Bool { @due.is_empty() }

pub fn Agenda.push(edit self, fact: Fact) {
  claim every other: Fact { @has(other) == (other == fact or (old self).has(other)) }

  if fact is :calls(edge) {
    edit count = @edge_counts.get_or_insert((edge.call, edge.callee.routine), 0)
    count += 1
    if count > @share {
      @waiting.push(Waiting { fact, turn: count })
      return
    }
  }

  @due.push(fact)
}

pub fn Agenda.push_all(edit self, facts: [Fact]) {
  claim every fact: Fact { @has(fact) == (facts.has(fact) or (old self).has(fact)) }

  for fact in facts { @push(fact) }
}

// Starts the next round, if this one is over.
pub fn Agenda.pop(edit self) -> Fact {
  require not @is_empty()
  claim every fact: Fact { (old self).has(fact) == (fact == result or @has(fact)) }

  while @due.is_empty() {
    invariant every fact: Fact { @has(fact) == (old self).has(fact) }

    @share *= 2
    @due = @waiting.filter(later => later.turn <= @share).map(later => later.fact)
    @waiting.retain(later => later.turn > @share)
  }

  @due.remove(@due.size - 1)
}
