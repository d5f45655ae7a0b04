{
  "parties": [
    {"name": "Labour", "strength": 52},
    {"name": "Tory", "strength": 27},
    {"name": "Liberal", "strength": 21}
  ],
  "committees": [
    {"name": "Finance", "size": 11},
    {"name": "Health", "size": 9},
    {"name": "Justice", "size": 8},
    {"name": "Fisheries", "size": 0}
  ],
  "government": {"parties": [" labour "]}
}
