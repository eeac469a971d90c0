import ./builders { booked, date, dates, lasting, proposal, request_for, weekly }

test "tests conflict when they share a part" {
  both = proposal("both", "subject layout", 2)
  expect both.conflicts_with(proposal("a", "offer layout", 2))
  expect not both.conflicts_with(proposal("b", "offer", 2))
  expect not both.conflicts_with(proposal("c", "", 2))
}

test "a sound request is accepted, even an empty one" {
  request_for(4, [proposal("a", "subject", 2), proposal("b", "subject", 999)]).validate()
  request_for(0, []).validate()
}

test "ids and group names can't repeat" {
  a = proposal("a", "subject", 3)
  expect request_for(4, [a, a]).validate() fails :repeated_proposal("a")
  expect request_for(4, [Proposal { ..a, groups: ["x", "y", "x"] }])
    .validate() fails :repeated_group("a", "x")

  var request = request_for(4, [a])
  request.subscribers.push(Subscriber { id: "r1" })
  expect request.validate() fails :repeated_subscriber("r1")
}

test "a misspelled part is refused" {
  expect request_for(4, [proposal("a", "Subject", 2)]).validate() fails :unknown_part(
    "a",
    "Subject",
  )
}

test "every group needs a reader" {
  expect request_for(4, [proposal("a", "subject", each(1, 0, -5))]).validate() fails :empty_group(
    "a"
  )
}

test "later starts have to be strictly rising, and after the first" {
  var request = weekly(5, request_for(4, [lasting(7, proposal("short", "subject", 2))]))
  request.validate()

  later = each("2027-03-08 2027-03-08", "2027-03-15 2027-03-08", "2027-03-01", "2027-02-28")
  request.later_starts = dates(later)
  expect request.validate() fails :unordered_starts
}

test "each of a season's proposals needs days, even if there are no later starts" {
  emoji = Proposal { ..proposal("emoji", "subject", 2), days: each(none, 0, -1, Int.min_value()) }
  request = weekly(each(1, 5), request_for(4, [lasting(7, proposal("short", "subject", 2)), emoji]))
  expect request.validate() fails :missing_days("emoji")
}

test "a proposal that no day suits is refused" {
  easter = proposal("easter", "offer", 2)
  weekly(5, request_for(4, [lasting(7, easter, not_before: "2027-03-09", end_by: "2027-03-21")]))
    .validate()
  unsuited = each(
    lasting(7, easter, not_before: "2027-03-09", end_by: "2027-03-20"),
    lasting(1, easter, not_before: "2027-03-30"),
    lasting(1, easter, end_by: "2027-02-28"),
    lasting(Int.max_value(), easter),
  )
  expect weekly(5, request_for(4, [unsuited])).validate() fails :no_suitable_day("easter")
}

test "a proposal can't have days or dates without later starts" {
  a = proposal("a", "subject", 2)
  dated = each(
    Proposal { ..a, days: 7 },
    Proposal { ..a, not_before: date("2027-01-01") },
    Proposal { ..a, end_by: date("9999-12-31") },
  )
  expect request_for(4, [dated]).validate() fails :dates_without_season("a")
}

test "the first history entry that starts after it ends is refused, in a season or not" {
  var request = each(weekly(5, request_for(4, [])), request_for(4, []))
  request.history = [
    booked("one-day", "2027-05-03", "2027-05-03", [0]),
    booked("undated", none, "2027-05-03", [0]),
  ]
  request.validate()

  request.history.push(booked("old", "2020-06-14", "2020-06-13", []))
  request.history.push(booked("autumn", "2027-10-04", "2027-09-01", [2]))
  expect request.validate() fails :started_after_ended("old")
}

test "a history entry's dates are named after a proposal's, and before a none_of" {
  var request = weekly(5, request_for(4, [proposal("coupon", "offer", 2)]))
  request.proposals[0].audience = [Condition { attribute: "n", none_of: [:text("1")] }]
  request.history = [booked("sale", "2027-06-14", "2027-06-13", [0])]
  expect request.validate() fails :missing_days("coupon")

  request.proposals[0].days = 7
  expect request.validate() fails :started_after_ended("sale")

  request.history = []
  expect request.validate() fails :mismatched_none_of("coupon", "r0", "n", :number)
}
