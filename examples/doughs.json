[
  {
    "rush": { "batch_size": 600, "fee": 85.00 },
    "first_stage": { "name": "white", "minutes": 45, "cost_per_loaf": 0.1850, "next": [
      { "name": "shaped in tins", "minutes": 60, "cost_per_loaf": 0.0420, "next": [
        { "name": "baked and cooled", "minutes": 140, "cost_per_loaf": 0.1275, "next": [
          { "name": "white medium", "minutes": 15, "cost_per_loaf": 0.0610 },
          { "name": "white thick", "minutes": 15, "cost_per_loaf": 0.0610 }
        ] }
      ] },
      { "name": "shaped on trays", "minutes": 70, "cost_per_loaf": 0.0650, "next": [
        { "name": "baked and cooled", "minutes": 110, "cost_per_loaf": 0.1400, "next": [
          { "name": "bloomer", "minutes": 10, "cost_per_loaf": 0.0480 }
        ] }
      ] }
    ] }
  },
  {
    "rush": { "batch_size": 300, "fee": 110.00 },
    "first_stage": { "name": "rye", "minutes": 180, "cost_per_loaf": 0.3100, "next": [
      { "name": "baked and cooled", "minutes": 240, "cost_per_loaf": 0.2200, "next": [
        { "name": "dark rye", "minutes": 15, "cost_per_loaf": 0.0700 }
      ] }
    ] }
  }
]
