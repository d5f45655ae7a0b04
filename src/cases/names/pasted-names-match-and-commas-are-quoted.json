{
  "parties": [
    {"name": "Labour", "strength": 54},
    {"name": "Tory", "strength": 35},
    {"name": "Liberal", "strength": 13},
    {"name": "\u200eGreen Left", "strength": 8}
  ],
  "committees": [
    {"name": "Finance", "size": 8},
    {"name": "Health, Welfare", "size": 12, "sitting": true},
    {"name": "Justice", "size": 7},
    {"name": "The \"Fisheries\" Panel", "size": 6, "sitting": true}
  ],
  "promises": [
    {"party": "Green\u00a0Left", "committee": "Jus\u00adtice \u200b", "places": 1}
  ]
}
