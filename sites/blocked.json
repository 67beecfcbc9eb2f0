{
  "hosts": [
    { "name": "depot", "memory": 4096, "disk": ["store"] },
    { "name": "gate", "memory": 2048, "disk": ["login"] },
    { "name": "office", "memory": 4096, "disk": ["payroll"] },
    { "name": "floor", "memory": 8192, "disk": ["database"] }
  ],
  "services": [
    {
      "name": "names", "home": "gate", "memory": 1024,
      "emergency": { "memory": 256, "serves": ["store"] }
    },
    {
      "name": "store", "home": "depot", "memory": 2048, "startup_seconds": 8,
      "needs": ["names"], "supplies": ["names", "orders"]
    },
    {
      "name": "login", "home": "gate", "memory": 512, "needs": ["names", "database"],
      "emergency": { "memory": 128, "needs": [], "serves": ["database"] }
    },
    {
      "name": "database", "home": "floor", "memory": 4096, "startup_seconds": 10,
      "needs": ["names", "login"]
    },
    { "name": "orders", "home": "floor", "memory": 2048, "needs": ["login", "database"] },
    { "name": "payroll", "home": "office", "memory": 4000 }
  ]
}
