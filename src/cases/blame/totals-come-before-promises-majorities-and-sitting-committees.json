{
  "parties": [
    {"name": "Labour", "strength": 3},
    {"name": "Tory", "strength": 3},
    {"name": "Liberal", "strength": 2},
    {"name": "Green", "strength": 2},
    {"name": "Island", "strength": 2}
  ],
  "committees": [
    {"name": "Finance", "size": 4, "sitting": true},
    {"name": "Health", "size": 6}
  ],
  "promises": [
    {"party": "Liberal", "committee": "Finance", "places": 2}
  ],
  "government": {"parties": ["Island"], "required": ["Health"], "wanted": []}
}
