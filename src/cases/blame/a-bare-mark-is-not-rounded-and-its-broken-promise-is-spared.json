{
  "parties": [
    {"name": "A", "strength": 10},
    {"name": "B", "strength": 11},
    {"name": "C", "strength": 3}
  ],
  "committees": [
    {"name": "C1", "size": 4},
    {"name": "C2", "size": 4},
    {"name": "C3", "size": 1},
    {"name": "C4", "size": 4, "sitting": true}
  ],
  "promises": [
    {"party": "A", "committee": "C4", "places": 2}
  ]
}
