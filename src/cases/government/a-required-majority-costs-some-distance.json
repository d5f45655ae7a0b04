{
  "parties": [
    {"name": "Labour", "strength": 56},
    {"name": "Tory", "strength": 22},
    {"name": "Liberal", "strength": 22}
  ],
  "committees": [
    {"name": "Finance", "size": 11},
    {"name": "Health", "size": 11},
    {"name": "Justice", "size": 8}
  ],
  "government": {"parties": ["Labour"], "required": ["Justice"]}
}
