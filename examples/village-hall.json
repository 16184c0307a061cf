{
  "name": "Village Hall",
  "ambient_c": 25,
  "supplies": [
    {"name": "company switch", "volts_to_neutral": 120, "phases": "ABC", "breaker": 25, "socket": "camlock"}
  ]
}
