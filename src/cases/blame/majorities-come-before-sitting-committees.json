{
  "parties": [
    {"name": "Labour", "strength": 52},
    {"name": "Tory", "strength": 41},
    {"name": "Liberal", "strength": 7}
  ],
  "committees": [
    {"name": "Finance", "size": 9},
    {"name": "Health", "size": 9},
    {"name": "Justice", "size": 12, "sitting": true}
  ],
  "promises": [
    {"party": "Tory", "committee": "Finance", "places": 4},
    {"party": "Liberal", "committee": "Finance", "places": 1}
  ],
  "government": {"parties": ["Labour"], "required": ["Finance"], "wanted": []}
}
