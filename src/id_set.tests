fn id_set_of(numbers: [u8]) -> IdSet {
  var ids = IdSet()
  for number in numbers { ids.add(number) }
  ids
}

fn in_order(numbers: Set<u8>) -> List<Size> { numbers.map(number => Size(number)).sorted() }

test "an IdSet agrees with a Set" (left: List<u8>, right: List<u8>) {
  var ids = id_set_of(left)
  rest = ids.difference(id_set_of(right))
  expect rest.list().sorted() == in_order(Set.of(left).difference(Set.of(right)))
  expect rest.is_empty() == Set.of(right).has_all(Set.of(left))

  ids.add_all(id_set_of(right))
  expect ids.list().sorted() == in_order(Set.of(left + right))
}
