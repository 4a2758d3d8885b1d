{
  "at": "2027-01-07T23:30:00Z",
  "orders": [{ "order": "C-201", "loaves": 650 }]
}
