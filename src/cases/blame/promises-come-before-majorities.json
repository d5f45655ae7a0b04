{
  "parties": [
    {"name": "Labour", "strength": 44},
    {"name": "Tory", "strength": 30},
    {"name": "Liberal", "strength": 20},
    {"name": "Green", "strength": 6}
  ],
  "committees": [
    {"name": "Finance", "size": 13},
    {"name": "Health", "size": 7},
    {"name": "Justice", "size": 14},
    {"name": "Fisheries", "size": 10},
    {"name": "Petitions", "size": 7}
  ],
  "promises": [
    {"party": "Green", "committee": "Health", "places": 2}
  ],
  "government": {"parties": ["Labour", "Green"], "required": ["Fisheries"]}
}
