{
  "parties": [
    {"name": "Labour", "strength": 52},
    {"name": "Tory", "strength": 41},
    {"name": "Liberal", "strength": 17},
    {"name": "Green", "strength": 6},
    {"name": "Island", "strength": 4}
  ],
  "committees": [
    {"name": "Finance", "size": 11},
    {"name": "Health", "size": 9, "sitting": true,
     "appointed": {"Labour": 4, "Tory": 3, "Liberal": 1, "Green": 1}},
    {"name": "Justice", "size": 9},
    {"name": "Education", "size": 9},
    {"name": "Fisheries", "size": 7},
    {"name": "Petitions", "size": 7}
  ],
  "promises": [
    {"party": "Island", "committee": "Fisheries", "places": 1}
  ]
}
