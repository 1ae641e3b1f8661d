{
  "minimum_noise": 4,
  "funding_thresholds": [25, 250, 2500],
  "targets": {
    "average_error": {"region": 45, "county": 25, "town": 9},
    "town_bias": 4,
    "wrong_side_percent": 6
  },
  "settings": [
    {"name": "even", "noise": 4, "shares": {"total": 25, "region": 25, "county": 25, "town": 25}},
    {"name": "top-first", "noise": 4, "shares": {"total": 30, "region": 35, "county": 25, "town": 10}},
    {"name": "tapered", "noise": 4, "shares": {"total": 10, "region": 15, "county": 25, "town": 50}},
    {"name": "towns-first", "noise": 4, "shares": {"total": 5, "region": 5, "county": 10, "town": 80}},
    {"name": "too-sharp", "noise": 2, "shares": {"total": 10, "region": 15, "county": 25, "town": 50}}
  ]
}
