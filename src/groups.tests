import ./builders { reader_id }

fn dealt(reader_count: Int, names: [Text], seed: Int) -> List<Group> {
  var rng = random.new(seed)
  deal(List.filled_by(reader_count, reader_id), names, edit rng)
}

test "left-over readers go to different groups" {
  expect dealt(11, ["a", "b", "c"], 1).map(group => group.readers.size) == [4, 4, 3]
  expect dealt(5, ["a"], 1).map(group => group.readers.size) == [5]
}

test "the seed decides who is in which group" {
  expect dealt(20, ["a", "b"], 1) == dealt(20, ["a", "b"], 1)
  expect dealt(20, ["a", "b"], 1) != dealt(20, ["a", "b"], 2)
}

test "each reader is as likely to be in one group as in the other" {
  reader = reader_id(each(0..6))
  var times_first = 0
  for seed in 0..1000 {
    times_first += Int(dealt(6, ["a", "b"], seed)[0].readers.has(reader))
  }

  expect 440 <= times_first <= 560
}
