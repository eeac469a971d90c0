{
  "start": "2027-03-15",
  "seed": 2027,
  "rest_days": 14,
  "parts": ["subject", "layout", "offer"],
  "subscribers": [
    {"id": "ada", "attributes": {"country": "DE", "opens": 9}},
    {"id": "ben", "attributes": {"country": "DE", "opens": 0}},
    {"id": "cem", "attributes": {"country": "DE", "opens": 4}},
    {"id": "dot", "attributes": {"country": "US", "opens": 1}},
    {"id": "eli", "attributes": {"country": "US", "opens": 7}},
    {"id": "fay", "attributes": {"country": "US", "opens": 8}},
    {"id": "gus", "attributes": {"country": "GB", "opens": 2}},
    {"id": "hal", "attributes": {"country": "GB", "opens": 6}},
    {"id": "ivy", "attributes": {"country": "GB", "opens": 0}},
    {"id": "jon", "attributes": {"country": "US", "opens": 5}}
  ],
  "history": [
    {"id": "winter-sale", "ended": "2027-03-08", "readers": ["cem", "ivy"]}
  ],
  "proposals": [
    {"id": "short-subject", "changes": ["subject"], "size": 5, "priority": 3},
    {"id": "german-subject", "changes": ["subject"], "size": 2, "priority": 2,
     "audience": [{"attribute": "country", "one_of": ["DE"]}]},
    {"id": "one-column", "changes": ["layout"], "size": 6, "priority": 2,
     "groups": ["control", "narrow", "wide"]},
    {"id": "loyalty-coupon", "changes": ["subject", "offer"], "size": 2, "priority": 1,
     "audience": [{"attribute": "opens", "at_least": 5}]},
    {"id": "win-back", "changes": ["offer"], "size": 2,
     "audience": [{"attribute": "opens", "at_most": 0}]}
  ]
}
