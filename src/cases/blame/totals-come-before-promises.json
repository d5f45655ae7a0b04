{
  "parties": [
    {"name": "A", "strength": 3},
    {"name": "B", "strength": 3},
    {"name": "C", "strength": 2},
    {"name": "D", "strength": 2},
    {"name": "E", "strength": 2}
  ],
  "committees": [
    {"name": "C1", "size": 4},
    {"name": "C2", "size": 6}
  ],
  "promises": [
    {"party": "C", "committee": "C1", "places": 1}
  ]
}
