{
  "parties": [
    {"name": "A", "strength": 2},
    {"name": "B", "strength": 1}
  ],
  "committees": [
    {"name": "C1", "size": 4},
    {"name": "C2", "size": 4}
  ],
  "promises": [
    {"party": "B", "committee": "C1", "places": 2},
    {"party": "B", "committee": "C2", "places": 2}
  ]
}
