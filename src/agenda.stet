// The facts whose consequences have yet to be drawn, and the order to take them in.
//
// Only edges ever wait, since one call in the source can be made by a great many frames. Each gets
// a turn in the cheap lane or the dear one, and pacing.stet says how and why. A lane lets its edges
// in by rounds, each of which goes up to twice as late a turn as the last. A round starts only when
// nothing is due, and a dear one only when no cheap edge is waiting.
import ./app { RoutineId }
import ./facts { Fact }
import ./pacing { Pacing }

pub type Agenda {
  due: List<Fact> = [],
  cheap: Rounds = Rounds {},
  dear: Rounds = Rounds {},
  pacing: Pacing,
}

data Rounds {
  waiting: List<Waiting> = [],
  last_turn: Int = 1,  // that may be taken so far
}

data Waiting { fact: Fact, turn: Int }

spec fn Rounds.has(self, fact: Fact) -> Bool {
  any later in @waiting { later.fact == fact }
}

// Starts a round, and returns its facts.
fn Rounds.next(edit self) -> List<Fact> {
  claim every fact: Fact { (old self).has(fact) == (result.has(fact) or @has(fact)) }

  @last_turn *= 2
  due = @waiting.filter(later => later.turn <= @last_turn).map(later => later.fact)
  @waiting.retain(later => later.turn > @last_turn)
  due
}

pub spec fn Agenda.has(self, fact: Fact) -> Bool {
  @due.has(fact) or @cheap.has(fact) or @dear.has(fact)
}

pub fn Agenda.new(costly: Set<RoutineId>) -> Agenda {
  claim every fact: Fact { not result.has(fact) }

  Agenda { pacing: Pacing(costly) }
}

pub fn Agenda.is_empty(self) -> Bool {
  claim if result {
    every fact: Fact { not @has(fact) }
  }

  @due.is_empty() and @cheap.waiting.is_empty() and @dear.waiting.is_empty()
}

pub fn Agenda.is_round_over(self) -> Bool { @due.is_empty() }

pub fn Agenda.push(edit self, fact: Fact) {
  claim every other: Fact { @has(other) == (other == fact or (old self).has(other)) }

  if fact is :calls(edge) {
    turn = @pacing.next_turn(edge)
    edit rounds = if turn.lane is :cheap { @cheap } else { @dear }
    if turn.number > rounds.last_turn {
      rounds.waiting.push(Waiting { fact, turn: turn.number })
      return
    }
  }

  @due.push(fact)
}

pub fn Agenda.push_all(edit self, facts: [Fact]) {
  claim every fact: Fact { @has(fact) == (facts.has(fact) or (old self).has(fact)) }

  for fact in facts { @push(fact) }
}

// Starts the next round, if this one is over.
pub fn Agenda.pop(edit self) -> Fact {
  require not @is_empty()
  claim every fact: Fact { (old self).has(fact) == (fact == result or @has(fact)) }

  while @due.is_empty() {
    invariant every fact: Fact { @has(fact) == (old self).has(fact) }

    @due = if @cheap.waiting.is_empty() { @dear.next() } else { @cheap.next() }
  }

  @due.remove(@due.size - 1)
}
