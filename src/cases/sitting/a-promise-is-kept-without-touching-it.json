{
  "parties": [
    {"name": "Labour", "strength": 49},
    {"name": "Liberal", "strength": 42},
    {"name": "Green", "strength": 14},
    {"name": "Island", "strength": 6}
  ],
  "committees": [
    {"name": "Finance", "size": 11},
    {"name": "Health", "size": 11, "sitting": true},
    {"name": "Justice", "size": 6},
    {"name": "Fisheries", "size": 12}
  ],
  "promises": [
    {"party": "Island", "committee": "Justice", "places": 1}
  ]
}
