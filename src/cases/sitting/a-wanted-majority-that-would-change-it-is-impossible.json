{
  "parties": [
    {"name": "Labour", "strength": 52},
    {"name": "Liberal", "strength": 40},
    {"name": "Green", "strength": 20},
    {"name": "Island", "strength": 3}
  ],
  "committees": [
    {"name": "Finance", "size": 13, "sitting": true},
    {"name": "Health", "size": 5},
    {"name": "Justice", "size": 8},
    {"name": "Fisheries", "size": 8}
  ],
  "government": {
    "parties": ["Labour", "Island"],
    "required": [],
    "wanted": ["Finance", "Health", "Justice"]
  }
}
