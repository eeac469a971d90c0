import ./samples { proposal, request_for }

test "tests conflict when they share a part" {
  both = proposal("both", "subject layout", 2)
  expect both.conflicts_with(proposal("a", "offer layout", 2))
  expect not both.conflicts_with(proposal("b", "offer", 2))
  expect not both.conflicts_with(proposal("c", "", 2))
}

test "a sound request is accepted, even an empty one" {
  request_for(4, [proposal("a", "subject", 2), proposal("b", "subject", 999)]).validate()
  request_for(0, []).validate()
}

test "ids and group names can't repeat" {
  a = proposal("a", "subject", 3)
  expect request_for(4, [a, a]).validate() fails :repeated_proposal("a")
  expect request_for(4, [Proposal { ..a, groups: ["x", "y", "x"] }])
    .validate() fails :repeated_group("a", "x")

  var request = request_for(4, [a])
  request.subscribers.push(Subscriber { id: "r1" })
  expect request.validate() fails :repeated_subscriber("r1")
}

test "a misspelled part is refused" {
  expect request_for(4, [proposal("a", "Subject", 2)]).validate() fails :unknown_part(
    "a",
    "Subject",
  )
}

test "every group needs a reader" {
  expect request_for(4, [proposal("a", "subject", each(1, 0, -5))]).validate() fails :empty_group(
    "a"
  )
}
