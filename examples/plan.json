{
  "orders": [
    { "id": "F-101", "customer": "Freshway", "product": "white medium", "loaves": 1500, "due": "2027-01-08T05:00:00Z" },
    { "id": "F-102", "customer": "Freshway", "product": "dark rye", "loaves": 200, "due": "2027-01-08T05:00:00Z" },
    { "id": "C-201", "customer": "Cornerstore", "product": "white thick", "loaves": 300, "due": "2027-01-08T02:00:00Z" },
    { "id": "M-301", "customer": "Market Hall", "product": "bloomer", "loaves": 0, "due": "2027-01-08T05:00:00Z" },
    { "id": "M-302", "customer": "Market Hall", "product": "dark rye", "loaves": 100, "due": "2027-01-08T03:00:00Z" }
  ],
  "batches": [
    { "id": "W1", "start": "2027-01-07T20:30:00Z", "lines": [{ "order": "F-101", "loaves": 900 }, { "order": "C-201", "loaves": 300 }] },
    { "id": "W2", "start": "2027-01-07T23:30:00Z", "lines": [{ "order": "F-101", "loaves": 600 }] },
    { "id": "R1", "start": "2027-01-07T19:00:00Z", "lines": [{ "order": "F-102", "loaves": 200 }, { "order": "M-302", "loaves": 100 }] }
  ]
}
