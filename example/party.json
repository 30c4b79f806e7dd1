{
  "host": { "name": "Grandma Rose", "email": "rose@example.com" },
  "evening": "2037-10-31T19:00:00+01:00",
  "stages": ["2027-01-01T09:00:00+01:00", "2027-01-05T09:00:00+01:00"],
  "reply_hours": 48,
  "guests": [
    { "name": "Ann", "email": "ann@example.com" },
    { "name": "Ben", "email": "ben@example.com" },
    { "name": "Cleo", "email": "cleo@example.com" },
    { "name": "Dev", "email": "dev@example.com" },
    { "name": "Eve", "email": "eve@example.com" },
    { "name": "Finn", "email": "finn@example.com" },
    { "name": "Gus", "email": "gus@example.com" }
  ]
}
