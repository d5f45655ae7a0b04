{
  "parties": [
    {"name": "Labour", "strength": 40},
    {"name": "Tory", "strength": 31},
    {"name": "Liberal", "strength": 9},
    {"name": "Green", "strength": 8},
    {"name": "Island", "strength": 0}
  ],
  "committees": [
    {"name": "Finance", "size": 12},
    {"name": "Health", "size": 9},
    {"name": "Justice", "size": 10},
    {"name": "Fisheries", "size": 7}
  ],
  "promises": [
    {"party": "Labour", "committee": "Fisheries", "places": 3}
  ]
}
