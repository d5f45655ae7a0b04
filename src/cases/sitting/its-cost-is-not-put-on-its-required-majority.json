{
  "parties": [
    {"name": "Labour", "strength": 41},
    {"name": "Liberal", "strength": 35},
    {"name": "Green", "strength": 9},
    {"name": "Island", "strength": 6}
  ],
  "committees": [
    {"name": "Finance", "size": 9, "sitting": true},
    {"name": "Health", "size": 8},
    {"name": "Justice", "size": 13},
    {"name": "Fisheries", "size": 13}
  ],
  "government": {
    "parties": ["Labour", "Island"],
    "required": ["Finance"],
    "wanted": ["Health", "Justice"]
  }
}
