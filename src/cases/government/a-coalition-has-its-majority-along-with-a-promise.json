{
  "parties": [
    {"name": "Labour", "strength": 43},
    {"name": "Tory", "strength": 33},
    {"name": "Liberal", "strength": 12},
    {"name": "Green", "strength": 12}
  ],
  "committees": [
    {"name": "Finance", "size": 12},
    {"name": "Health", "size": 9},
    {"name": "Justice", "size": 13}
  ],
  "promises": [
    {"party": "Liberal", "committee": "Health", "places": 2}
  ],
  "government": {"parties": ["Labour", "Green"], "required": ["Health"], "wanted": []}
}
