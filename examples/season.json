{
  "start": "2027-03-01",
  "later_starts": ["2027-03-08", "2027-03-15", "2027-03-22", "2027-03-29"],
  "seed": 1,
  "rest_days": 7,
  "parts": ["subject", "layout", "offer"],
  "subscribers": [
    {"id": "ada"}, {"id": "ben"}, {"id": "cem"}, {"id": "dot"}, {"id": "eli"}, {"id": "fay"}
  ],
  "proposals": [
    {"id": "short", "changes": ["subject"], "size": 4, "days": 7},
    {"id": "emoji", "changes": ["subject"], "size": 4, "days": 7},
    {"id": "easter", "changes": ["offer"], "size": 2, "days": 5,
     "not_before": "2027-03-20", "end_by": "2027-03-28"},
    {"id": "win-back", "changes": ["offer"], "size": 9, "days": 7}
  ]
}
