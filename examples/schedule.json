{
  "court": "Example District Court",
  "currency": "USD",
  "rounding": "nearest",
  "recurring": { "open_ended_months": 12, "fixed_term_max_months": 42 },
  "filing_office": "Clerk of Court",
  "scale": {
    "on_boundary": "lower_step",
    "steps": [
      { "from": 0, "fee": 75 },
      { "from": 2500, "fee": 75, "plus_each": { "width": 2500, "fee": 40 } },
      { "from": 25000, "fee": 450, "plus_percent": 1.5 },
      { "from": 500000, "fee": 7575 }
    ]
  },
  "service_methods": {
    "certified mail": { "office": "Clerk of Court", "fee": 12.50 },
    "sheriff": { "office": "Sheriff's Office", "fee": 45 },
    "publication": { "office": "Legal Gazette", "fee": 60, "is_waivable": false }
  },
  "waivers": {
    "legal aid": { "filing_percent": 100, "service_percent": 100 },
    "low income": { "filing_percent": 50 }
  }
}
