{
  "parties": [
    {"name": "Labour", "strength": 52},
    {"name": "Tory", "strength": 41},
    {"name": "Liberal", "strength": 7}
  ],
  "committees": [
    {"name": "Finance", "size": 9, "sitting": true, "appointed": {"Labour": 6, "Tory": 3}},
    {"name": "Health", "size": 9, "sitting": true,
     "appointed": {"Labour": 3, "Tory": 5, "Liberal": 1}},
    {"name": "Justice", "size": 12}
  ]
}
