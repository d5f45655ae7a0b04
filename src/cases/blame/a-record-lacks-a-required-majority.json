{
  "parties": [
    {"name": "Labour", "strength": 52},
    {"name": "Tory", "strength": 41},
    {"name": "Liberal", "strength": 7}
  ],
  "committees": [
    {"name": "Finance", "size": 9, "sitting": true,
     "appointed": {"Labour": 4, "Tory": 4, "Liberal": 1}},
    {"name": "Health", "size": 9},
    {"name": "Justice", "size": 12}
  ],
  "government": {"parties": ["Labour"], "required": ["Finance"], "wanted": []}
}
