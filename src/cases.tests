// Whole requests with known answers, each of which shows several rules at once.
import json
import ./builders { summary_of }
import ./planner { make_plan }
import ./request { Request }

// `fields` has the rest of the request, as JSON.
fn request_with(fields: Str) -> Request {
  common = `"start": "2027-03-01", "seed": 1, "rest_days": 7`
  parts = `"parts": ["subject", "layout", "offer"]`
  json.decode_strict<Request>("\{{common}, {parts}, {fields}}")
}

test "a round gives each of the three reasons for a postponement" {
  request = request_with(`
    "subscribers": [
      {"id": "ada", "attributes": {"country": "DE"}},
      {"id": "ben", "attributes": {"country": "US"}},
      {"id": "cem", "attributes": {"country": "US"}}
    ],
    "history": [
      {"id": "winter", "ended": "2027-02-22", "readers": ["cem"]},
      {"id": "autumn", "ended": "2027-02-21", "readers": ["ada", "ben"]}
    ],
    "proposals": [
      {"id": "german", "changes": ["subject"], "size": 1, "groups": ["all"],
       "audience": [{"attribute": "country", "one_of": ["DE"]}]},
      {"id": "relaunch", "changes": ["offer", "subject"], "size": 2},
      {"id": "wide", "changes": ["layout"], "size": 3},
      {"id": "huge", "changes": ["offer"], "size": 4}
    ]
    `)
  expect make_plan(request).tests.map(decision => json.encode(decision)) == [
    `{"status":"started","id":"german","groups":[{"name":"all","readers":["ada"]}]}`,
    `{"status":"postponed","id":"relaunch","reason":"competition","needed":2,"in_audience":3,`
      + `"resting":1,"available":1,"blocked_by":[{"id":"german","parts":["subject"],"held":1}]}`,
    `{"status":"postponed","id":"wide","reason":"resting","needed":3,"in_audience":3,`
      + `"resting":1,"available":2,"blocked_by":[]}`,
    `{"status":"postponed","id":"huge","reason":"small_audience","needed":4,"in_audience":3,`
      + `"resting":1,"available":2,"blocked_by":[]}`,
  ]
}

test "a season's one reader goes to two tests in turn, and a third is postponed" {
  request = request_with(`
    "later_starts": ["2027-03-08", "2027-03-15"],
    "subscribers": [{"id": "ada"}],
    "proposals": [
      {"id": "first", "changes": ["subject"], "size": 1, "groups": ["all"], "days": 7},
      {"id": "second", "changes": ["offer"], "size": 1, "groups": ["all"], "days": 3,
       "not_before": "2027-03-02"},
      {"id": "third", "changes": ["subject"], "size": 1, "groups": ["all"], "days": 7,
       "end_by": "2027-03-07"}
    ]
    `)
  first = `"id":"first","start":"2027-03-01","end":"2027-03-07"`
  ada = `"groups":[{"name":"all","readers":["ada"]}]`
  counts = `"reason":"competition","needed":1,"in_audience":1,"resting":0,"available":0`
  expect make_plan(request).tests.map(decision => json.encode(decision)) == [
    `{"status":"started",` + "{first},{ada}}",
    `{"status":"started","id":"second","start":"2027-03-15","end":"2027-03-17",`
      + `"waited":{"on":"2027-03-08",`
      + "{counts},\"blocked_by\":[\{{first},\"parts\":[],\"held\":1}]},{ada}}",
    `{"status":"postponed","id":"third","on":"2027-03-01",`
      + "{counts},\"blocked_by\":[\{{first},\"parts\":[\"subject\"],\"held\":1}]}",
  ]
}

test "history ids in another form rest nobody, and tests that change nothing share everyone" {
  request = request_with(`
    "subscribers": [{"id": "ada"}, {"id": "ben"}, {"id": "cem"}, {"id": "dot"}, {"id": "eli"}],
    "history": [{"id": "running", "ended": "2027-03-05", "readers": ["ADA", "ben ", "gone"]}],
    "proposals": [
      {"id": "columns", "changes": ["layout"], "size": 5, "groups": ["control", "narrow", "wide"]},
      {"id": "survey", "changes": [], "size": 5},
      {"id": "poll", "changes": [], "size": 5, "groups": ["all"]}
    ]
    `)
  expect summary_of(request) == [
    "columns starts with 5 readers (control: 2, narrow: 2, wide: 1).",
    "survey starts with 5 readers (A: 3, B: 2).",
    "poll starts with 5 readers (all: 5).",
  ]
}

test "an audience goes by its range's ends, by case, and by who has the attribute" {
  request = request_with(`
    "subscribers": [
      {"id": "ada", "attributes": {"opens": 2, "country": "DE"}},
      {"id": "ben", "attributes": {"opens": 4.5, "country": "de"}},
      {"id": "cem", "attributes": {"opens": 4.51, "country": "US"}},
      {"id": "dot", "attributes": {"opens": "3"}},
      {"id": "eli"}
    ],
    "proposals": [
      {"id": "middling", "changes": ["subject"], "size": 3,
       "audience": [{"attribute": "opens", "at_least": 2, "at_most": 4.5}]},
      {"id": "abroad", "changes": ["layout"], "size": 3,
       "audience": [{"attribute": "country", "none_of": ["DE"]}]},
      {"id": "counted", "changes": ["offer"], "size": 5, "audience": [{"attribute": "opens"}]}
    ]
    `)
  expect summary_of(request) == [
    "middling is postponed. It needs 3 readers, but its audience has only 2.",
    "abroad is postponed. It needs 3 readers, but its audience has only 2.",
    "counted is postponed. It needs 5 readers, but its audience has only 4.",
  ]
}

test "the least important test starts with the one reader whom a postponed test couldn't use" {
  subscribers = List.filled_by(10, n => "\{\"id\": \"r{n}\"}").join(", ")
  request = request_with(
    "\"subscribers\": [{subscribers}]," + `
      "proposals": [
        {"id": "solo", "changes": ["subject"], "size": 1, "groups": ["all"], "priority": -1},
        {"id": "late", "changes": ["subject"], "size": 4},
        {"id": "small", "changes": ["subject"], "size": 3, "priority": 2},
        {"id": "large", "changes": ["subject"], "size": 6, "priority": 1}
      ]
      `
  )
  expect summary_of(request) == [
    "solo starts with 1 reader (all: 1).",
    "late is postponed. It needs 4 readers, but could get 1, because large also changes subject and holds 6 of its audience.",
    "small starts with 3 readers (A: 2, B: 1).",
    "large starts with 6 readers (A: 3, B: 3).",
  ]
}
