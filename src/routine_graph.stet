// Which routines call which, by the edges that the analysis has found. The source alone wouldn't
// do, since a method that hands its work to another of the same name isn't recursive.
import graph { Components, Graph }
import ./app { App, RoutineId }
import ./facts { Direction, Edge }

// All the edges from one routine to another.
pub data Arc { caller: RoutineId, target: RoutineId }

// The end that a search follows it from, and the end that it comes to.
pub fn Arc.ends(self, direction: Direction) -> (RoutineId, RoutineId) {
  if direction is :forward { (@caller, @target) } else { (@target, @caller) }
}

fn arc_of(edge: Edge) -> Arc {
  Arc { caller: edge.caller.routine, target: edge.callee.routine }
}

pub spec fn are_found(edges: Set<Edge>, arcs: [Arc]) -> Bool {
  every arc in arcs {
    any edge in edges { arc_of(edge) == arc }
  }
}

pub type RoutineGraph { pub readonly arcs: List<Arc>, targets: Graph, components: Components }

pub fn RoutineGraph.new(app: App, edges: Set<Edge>) -> RoutineGraph {
  claim are_found(edges, result.arcs)

  var distinct = Set<Arc>()
  for edge in edges { distinct.add(arc_of(edge)) }

  ends = distinct.map(arc => (Int(arc.caller), Int(arc.target)))
  targets = Graph.from_edges(app.routines.size, ends) else panic("each end is a routine")
  components = targets.strongly_connected_components()
  RoutineGraph { arcs: distinct.keys(), targets, components }
}

// Two routines have the same component if they lead to each other.
pub fn RoutineGraph.component(self, routine: RoutineId) -> u32 { @components.labels[Int(routine)] }

// Adds up the weights of these routines and all that they lead to. Thousands of searches may cover
// the same code, so each stops as soon as its sum gets to the cap.
pub fn RoutineGraph.sum_from(self, starts: [RoutineId], weights: [Int], cap: Int) -> Int {
  var seen = Set.of(starts.map(routine => u32(Int(routine)))), next = 0, sum = 0
  while next < seen.size {
    routine = seen.key_at(next)
    sum += weights[routine]
    if sum >= cap { break }

    seen.extend(@targets.successors(routine))
    next += 1
  }

  sum
}
