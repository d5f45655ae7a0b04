{
  "parties": [
    {"name": "Labour", "strength": 49},
    {"name": "Liberal", "strength": 34},
    {"name": "Green", "strength": 19},
    {"name": "Island", "strength": 6}
  ],
  "committees": [
    {"name": "Finance", "size": 15, "sitting": true},
    {"name": "Health", "size": 10, "sitting": false},
    {"name": "Justice", "size": 5, "sitting": true},
    {"name": "Fisheries", "size": 12},
    {"name": "Petitions", "size": 10}
  ]
}
