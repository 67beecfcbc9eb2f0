{
  "hosts": [
    { "name": "depot", "memory": 4096, "disk": ["store", "names"] },
    { "name": "gate", "memory": 2048 }
  ],
  "services": [
    { "name": "store", "home": "depot", "memory": 2048, "needs": ["names"], "supplies": ["names"] },
    { "name": "names", "home": "gate", "memory": 1024,
      "emergency": { "memory": 256, "serves": ["store"] } }
  ]
}
