{
  "parties": [
    {"name": "Labour", "strength": 54},
    {"name": "Tory", "strength": 35},
    {"name": "Liberal", "strength": 13},
    {"name": "Green", "strength": 8}
  ],
  "committees": [
    {"name": "Finance", "size": 8, "sitting": true,
     "appointed": {"liberal": 1, "Labour": 4, " TORY": 3}},
    {"name": "Health", "size": 12, "sitting": true},
    {"name": "Justice", "size": 7},
    {"name": "Fisheries", "size": 6}
  ],
  "government": {"parties": ["Labour", "Green"], "wanted": ["Finance", "Justice"]}
}
