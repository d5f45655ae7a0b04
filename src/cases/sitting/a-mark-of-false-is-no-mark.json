{
  "parties": [
    {"name": "Labour", "strength": 53},
    {"name": "Liberal", "strength": 43},
    {"name": "Green", "strength": 18},
    {"name": "Island", "strength": 4}
  ],
  "committees": [
    {"name": "Finance", "size": 10, "sitting": false},
    {"name": "Health", "size": 6, "sitting": false},
    {"name": "Justice", "size": 13, "sitting": false},
    {"name": "Fisheries", "size": 6, "sitting": false}
  ]
}
