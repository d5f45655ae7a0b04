{
  "parties": [
    {"name": "A", "strength": 54},
    {"name": "B", "strength": 35},
    {"name": "C", "strength": 13},
    {"name": "D", "strength": 8}
  ],
  "committees": [
    {"name": "C1", "size": 8},
    {"name": "Health", "size": 12},
    {"name": "C3", "size": 7},
    {"name": "Health\u200b", "size": 6}
  ]
}
