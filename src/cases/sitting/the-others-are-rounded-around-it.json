{
  "parties": [
    {"name": "Labour", "strength": 53},
    {"name": "Liberal", "strength": 43},
    {"name": "Green", "strength": 18},
    {"name": "Island", "strength": 4}
  ],
  "committees": [
    {"name": "Finance", "size": 10, "sitting": true},
    {"name": "Health", "size": 6},
    {"name": "Justice", "size": 13},
    {"name": "Fisheries", "size": 6}
  ]
}
