{
  "at": "2027-01-07T23:00:00Z",
  "orders": [
    { "order": "F-101", "loaves": 500 },
    { "order": "C-201", "loaves": 550 },
    { "order": "M-301", "loaves": 750 },
    { "order": "F-102", "loaves": 160 },
    { "order": "M-302", "loaves": 160 }
  ]
}
