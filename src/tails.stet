// Searches backward from a use, for the shortest path to it from every frame that has one. That
// takes no longer for one button among thousands than for a button alone.
import ./app { CallId, RoutineId }
import ./facts { Edge, Facts }
import ./links { Link, LinksByCallee }
import ./source { Position }

// The path from one frame, which goes on as its first callee's does. A goal's has no link. Among
// the tails of one length, the ranks order their calls, first to last, and their receivers, last to
// first. That's how call_path breaks ties.
pub data Tail {
  first: Link? = none,
  length: Size = 0,
  calls_rank: Size = 0,
  receivers_rank: Size = 0,
}

// By the id of the frame that each starts from.
pub type Tails = Map<Size, Tail>

pub fn search(links: LinksByCallee, goals: [Size]) -> Tails {
  var tails = Map.of(goals, goal => (goal, Tail {}))
  var level = copy goals, length: Size = 0
  while not level.is_empty() {
    firsts = first_links(links, tails, level)
    length += 1
    tails = with_level(tails, firsts, length)
    level = firsts.keys()
  }

  tails
}

// For each caller of these frames that has no tail yet, the best link to start one with.
fn first_links(links: LinksByCallee, tails: Tails, level: [Size]) -> Map<Size, Link> {
  var firsts = Map<Size, Link>()
  for callee in level {
    for link in links.get(callee) else continue {
      if tails.has(link.caller) { continue }
      if firsts.get(link.caller) is some(best) and order(tails, best) <= order(tails, link) {
        continue
      }

      firsts[link.caller] = link
    }
  }

  firsts
}

fn with_level(take tails: Tails, firsts: Map<Size, Link>, length: Size) -> Tails {
  orders = firsts.values().map(link => order(tails, link))
  calls = orders.map(order => order.0).sorted()
  receivers = orders.map(order => order.1).sorted()
  for caller, link in firsts {
    (by_calls, by_receivers) = order(tails, link)
    tails[caller] = Tail {
      first: link,
      length,
      calls_rank: calls.partition_point(other => other < by_calls),
      receivers_rank: receivers.partition_point(other => other < by_receivers),
    }
  }

  tails
}

// Orders the tails that start with these links, by their calls and then by their receivers.
fn order(tails: Tails, link: Link) -> ((CallId, RoutineId, Size), (Size, Position)) {
  (call, target, receiver) = link.source_order
  rest = tails[link.callee]
  ((call, target, rest.calls_rank), (rest.receivers_rank, receiver))
}

pub fn edges_from(facts: Facts, tails: Tails, start: Size) -> List<Edge> {
  var edges = List<Edge>(), at = start
  while tails[at].first is some(link) {
    edges.push(facts.edges.key_at(link.edge))
    at = link.callee
  }

  edges
}
