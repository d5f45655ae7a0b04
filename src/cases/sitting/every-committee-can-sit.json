{
  "parties": [
    {"name": "Labour", "strength": 56},
    {"name": "Liberal", "strength": 37},
    {"name": "Green", "strength": 11},
    {"name": "Island", "strength": 4}
  ],
  "committees": [
    {"name": "Finance", "size": 6, "sitting": true},
    {"name": "Health", "size": 7, "sitting": true},
    {"name": "Justice", "size": 7, "sitting": true}
  ]
}
