{
  "parties": [
    {"name": "Labour", "strength": 36},
    {"name": "Tory", "strength": 33},
    {"name": "Liberal", "strength": 11},
    {"name": "Green", "strength": 5}
  ],
  "committees": [
    {"name": "Finance", "size": 14},
    {"name": "Health", "size": 13},
    {"name": "Justice", "size": 11, "sitting": true,
     "appointed": {"Labour": 5, "Tory": 4, "Liberal": 1}},
    {"name": "Fisheries", "size": 5}
  ]
}
