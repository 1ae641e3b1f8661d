{
  "minimum_noise": 4,
  "funding_thresholds": [50, 500, 2500, 10000, 50000],
  "targets": {
    "average_error": {"state": 45, "county": 25, "town": 9},
    "town_bias": 4,
    "wrong_side_percent": 6
  },
  "settings": [
    {"name": "even", "noise": 4, "shares": {"total": 25, "state": 25, "county": 25, "town": 25}},
    {"name": "top-first", "noise": 4, "shares": {"total": 30, "state": 35, "county": 25, "town": 10}},
    {"name": "states", "noise": 4, "shares": {"total": 10, "state": 45, "county": 25, "town": 20}},
    {"name": "counties", "noise": 4, "shares": {"total": 10, "state": 10, "county": 50, "town": 30}},
    {"name": "gentle", "noise": 4, "shares": {"total": 15, "state": 20, "county": 30, "town": 35}},
    {"name": "tapered", "noise": 4, "shares": {"total": 10, "state": 15, "county": 25, "town": 50}},
    {"name": "steep", "noise": 4, "shares": {"total": 4, "state": 11, "county": 20, "town": 65}},
    {"name": "towns-first", "noise": 4, "shares": {"total": 5, "state": 5, "county": 10, "town": 80}}
  ]
}
