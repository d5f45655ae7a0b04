{
  "parties": [
    {"name": "Labour", "strength": 52},
    {"name": "Tory", "strength": 41},
    {"name": "tory", "strength": 7}
  ],
  "committees": [
    {"name": "Finance", "size": 9, "appointed": {"Labour": 4, "Tory": 4}},
    {"name": "Health", "size": 9},
    {"name": "Justice", "size": 12}
  ]
}
