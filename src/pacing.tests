import ./facts { Context, Frame }

fn edge_to(target: Int, by_call: Int, context: Context = :blurred(none)) -> Edge {
  Edge {
    caller: Frame { routine: RoutineId(0), context: :entry },
    call: CallId(by_call),
    callee: Frame { routine: RoutineId(target), context },
  }
}

fn Pacing.numbers(edit self, edge: Edge) -> List<Int> {
  List.filled_by(3, _ => @next_turn(edge).number)
}

test "edges take turns, which are further apart only if both the call and the target have others" {
  var pacing = Pacing(Set())
  expect pacing.numbers(edge_to(1, by_call: 1)) == [1, 2, 3]
  expect pacing.numbers(edge_to(1, by_call: 2)) == [1, 2, 3]
  expect pacing.numbers(edge_to(2, by_call: 1)) == [1, 2, 3]
  expect pacing.numbers(edge_to(2, by_call: 2)) == [2, 4, 6]
  expect pacing.numbers(edge_to(1, by_call: 1)) == [4, 5, 6]
}

test "an edge is cheap only if its target is blurred, and is costly or in no crowd" {
  var pacing = Pacing(Set.of([RoutineId(3)]))
  expect pacing.next_turn(edge_to(4, by_call: 3, context: :entry)).lane == :dear
  for target in 1..=3 {
    expect pacing.next_turn(edge_to(target, by_call: 1)).lane == :cheap
  }

  expect pacing.next_turn(edge_to(1, by_call: 2)).lane == :cheap
  expect pacing.next_turn(edge_to(2, by_call: 2)).lane == :dear
  expect pacing.next_turn(edge_to(3, by_call: 2)).lane == :cheap
}
