{
  "town": "Maple Hollow",
  "rate_per": 1000,
  "rate_decimals": 2,
  "round_to": "cent",
  "installments": 4,
  "classes": [
    { "name": "Residential" },
    { "name": "Commercial" },
    { "name": "Farm", "assessed_percent": 60 }
  ],
  "exemptions": [
    { "name": "Homestead", "amount": 25000 },
    { "name": "Veteran", "percent": 15 },
    { "name": "Charitable", "percent": 100 }
  ],
  "funds": [
    { "name": "General", "needs": 52400 },
    { "name": "Highway", "needs": 31750, "ceiling": 6.5 },
    { "name": "Library", "needs": 4200, "ceiling": 0.75 }
  ],
  "amendments": [
    { "name": "Another snowplow", "changes": { "Highway": 6500 } },
    { "name": "Saturday library hours", "changes": { "Library": 900, "General": -400 } }
  ]
}
