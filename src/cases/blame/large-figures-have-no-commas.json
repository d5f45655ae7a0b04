{
  "parties": [
    {"name": "A", "strength": 961},
    {"name": "B", "strength": 39}
  ],
  "committees": [
    {"name": "C1", "size": 99987},
    {"name": "C2", "size": 99987}
  ],
  "promises": [
    {"party": "A", "committee": "C1", "places": 96088},
    {"party": "A", "committee": "C2", "places": 96088}
  ]
}
