{
  "parties": [
    {"name": "Labour", "strength": 52},
    {"name": "Tory", "strength": 41}
  ],
  "committees": [],
  "government": {"parties": ["Labour"], "required": [], "wanted": []}
}
