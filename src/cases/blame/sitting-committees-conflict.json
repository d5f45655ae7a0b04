{
  "parties": [
    {"name": "A", "strength": 9},
    {"name": "B", "strength": 6},
    {"name": "C", "strength": 3}
  ],
  "committees": [
    {"name": "C1", "size": 9, "sitting": true},
    {"name": "C2", "size": 3, "sitting": true},
    {"name": "C3", "size": 2}
  ]
}
