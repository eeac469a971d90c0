import ./builders { set_of }

test "a set agrees with a sorted list" (ours: List<u8>, theirs: List<u8>, count: u8) {
  a = set_of(ours.map(n => Size(n)))
  b = set_of(theirs.map(n => Size(n)))
  listed = Set.of(ours.map(n => Size(n))).keys().sorted()
  expect a.list() == listed and a.count() == listed.size
  expect a.count_shared(b) == listed.count(n => theirs.has(u8(n)))
  expect a.lowest(count).list() == listed.first_items(count)
}
