{
  "town": "Cedar",
  "rate_decimals": 2,
  "installments": 2,
  "classes": [{ "name": "Home" }],
  "exemptions": [{ "name": "Homestead", "amount": 25000 }],
  "funds": [
    { "name": "General", "needs": 3000 },
    { "name": "Highway", "needs": 1000 }
  ],
  "amendments": [{ "name": "Another snowplow", "changes": { "Highway": 400 } }]
}
