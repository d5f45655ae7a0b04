{
  "parties": [
    {"name": "A", "strength": 9},
    {"name": "B", "strength": 1}
  ],
  "committees": [
    {"name": "C1", "size": 4, "sitting": true},
    {"name": "C2", "size": 4, "sitting": true},
    {"name": "C3", "size": 4, "sitting": true},
    {"name": "C4", "size": 4, "sitting": true},
    {"name": "C5", "size": 4, "sitting": true}
  ]
}
