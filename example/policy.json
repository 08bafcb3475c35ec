{
  "domain": "harborpine.example",
  "companies": {
    "Harbor": ["harbor.example"],
    "Pine": ["pine.example", "pinelabs.example"]
  },
  "substitutions": {"ä": "ae", "ö": "oe", "ü": "ue", "ß": "ss", "ø": "oe"},
  "reserved": ["abuse", "admin", "postmaster", "root"],
  "person_patterns": ["{given}.{family}", "{given}.{m}.{family}", "{given}.{family}{n}", "{given}"],
  "list_patterns": ["{list}", "{list}-{company}"],
  "mergers": {
    "sales": ["sales@harbor.example", "sales@pine.example"]
  }
}
