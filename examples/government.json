{
  "parties": [
    {"name": "Labour", "strength": 52},
    {"name": "Tory", "strength": 41},
    {"name": "Liberal", "strength": 17},
    {"name": "Green", "strength": 6},
    {"name": "Island", "strength": 4}
  ],
  "committees": [
    {"name": "Finance", "size": 11},
    {"name": "Health", "size": 9},
    {"name": "Justice", "size": 9},
    {"name": "Education", "size": 9},
    {"name": "Fisheries", "size": 7},
    {"name": "Petitions", "size": 7}
  ],
  "promises": [
    {"party": "Island", "committee": "Fisheries", "places": 1}
  ],
  "government": {
    "parties": ["Labour", "Green"],
    "required": ["Justice"],
    "wanted": ["Fisheries", "Finance", "Health", "Education"]
  }
}
