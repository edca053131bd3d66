// Finds the cycles in a graph of routines.
import graph
import ./app { RoutineId }

pub data Link { from: RoutineId, to: RoutineId }

// Whether any set that has `start`, and all that its routines link to, has `end`.
pub spec fn leads_to(links: [Link], start: RoutineId, end: RoutineId) -> Bool {
  every reached: Set<RoutineId> {
    if reached.has(start) and is_closed(links, reached) { reached.has(end) }
  }
}

pub spec fn is_closed(links: [Link], reached: Set<RoutineId>) -> Bool {
  every link in links {
    if reached.has(link.from) { reached.has(link.to) }
  }
}

// The library's components aren't proved, so they only propose links. One is kept if a search finds
// a routine that leads to its start, and another finds that its end leads to the same routine.
pub fn links_on_cycles(routine_count: Size, links: [Link]) -> Set<Link> {
  claim every link in result { leads_to(links, link.to, link.from) }

  calls = graph.Graph.from_edges(routine_count, links.map(link => (Int(link.from), Int(link.to))))
    else panic("a link is between two of the app's routines")
  component = calls.strongly_connected_components().labels
  proposed = links.filter(link => component[Int(link.from)] == component[Int(link.to)])

  starts = proposed.map(link => link.from)
  sources = roots(proposed, starts, :forward)
  sinks = roots(proposed, starts, :backward)
  Set.of(
    proposed.filter(link => sources.get(link.from) is some(root) and sinks.get(link.to) == root)
  )
}

pub type Direction = forward | backward

fn Link.ends(self, direction: Direction) -> (RoutineId, RoutineId) {
  if direction is :forward { (@from, @to) } else { (@to, @from) }
}

pub spec fn finds(
  links: [Link],
  direction: Direction,
  root: RoutineId,
  routine: RoutineId,
) -> Bool {
  if direction is :forward {
    leads_to(links, root, routine)
  } else {
    leads_to(links, routine, root)
  }
}

// Searches from each start that isn't found yet. Returns where each routine was found from.
pub fn roots(
  links: [Link],
  starts: [RoutineId],
  direction: Direction,
) -> Map<RoutineId, RoutineId> {
  claim every routine, root in result {
    starts.has(root) and finds(links, direction, root, routine)
  }

  links_at = links.group_by(link => link.ends(direction).0)
  var found = Map<RoutineId, RoutineId>()
  for first in starts {
    invariant every routine, root in found {
      starts.has(root) and finds(links, direction, root, routine)
    }

    var waiting: List<RoutineId> = [first]
    while waiting.pop() is some(next) {
      invariant every routine, root in found {
        starts.has(root) and finds(links, direction, root, routine)
      }

      invariant every routine in waiting { finds(links, direction, first, routine) }

      if found.has(next) { continue }

      found[next] = first
      for link in links_at.get(next) else continue {
        invariant every routine in waiting { finds(links, direction, first, routine) }

        prove links.has(link) and link.ends(direction).0 == next
        waiting.push(link.ends(direction).1)
      }
    }
  }

  found
}
