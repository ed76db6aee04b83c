{
  "town": "Birch Falls",
  "rate_decimals": 2,
  "installments": 2,
  "classes": [
    { "name": "Residential" },
    { "name": "Farm", "assessed_percent": 60 }
  ],
  "districts": [
    { "name": "Village" },
    { "name": "North Fire" },
    { "name": "South Fire" }
  ],
  "exemptions": [
    { "name": "Homestead", "amount": 25000 },
    { "name": "Veteran", "percent": 15, "funds": ["General", "Streetlights"] },
    { "name": "Senior", "amount": 80000, "funds": ["School"] }
  ],
  "funds": [
    { "name": "General", "needs": 6000 },
    { "name": "School", "needs": 14000 },
    { "name": "Streetlights", "needs": 450, "district": "Village" },
    { "name": "North engine", "needs": 900, "district": "North Fire" },
    { "name": "South engine", "needs": 500, "district": "South Fire" }
  ],
  "amendments": [
    { "name": "New hose", "changes": { "North engine": 250 } }
  ]
}
