{
  "title": "Second round", "currency": "EUR",
  "settings": {"students": 7, "sittings": 3, "repeat_percent": 10, "flasks": [100, 250, 1000]},
  "lab": {
    "chemicals": {
      "acid": {"name": "Acid", "stocks": [
        {"strength": 2, "size": 100, "price": 6},
        {"strength": 5, "size": 100, "price": 20},
        {"strength": 0.1, "size": 250, "price": 4, "in_store": 50}
      ]},
      "base": {"name": "Base", "unit": "grams_per_liter", "stocks": [
        {"strength": 1, "size": 500, "price": 9, "in_store": 500},
        {"strength": 0.2, "size": 100, "price": 3.5}
      ]}
    },
    "items": {
      "beaker": {"name": "Beaker", "kind": "glassware", "pack": 6, "price": 11, "in_store": 6},
      "pipette": {"name": "Pipette, 10 mL", "kind": "glassware", "price": 5.5},
      "gloves": {"name": "Gloves", "kind": "consumable", "pack": 100, "price": 8, "in_store": 100},
      "strip": {"name": "Test strip", "kind": "consumable", "pack": 5, "price": 1.25, "in_store": 1}
    },
    "tasks": {
      "a": {
        "title": "Neutralizing",
        "portions": [
          {"chemical": "acid", "strength": 0.5, "volume": 20},
          {"chemical": "acid", "strength": 0.1, "volume": 30, "dispenser": "burette"},
          {"chemical": "acid", "strength": 0.01, "volume": 10, "dispenser": "pipette"},
          {"chemical": "base", "strength": 1, "volume": 5},
          {"chemical": "base", "strength": 0.1, "volume": 25}
        ],
        "pieces": [
          {"item": "beaker", "count": 2}, {"item": "pipette", "count": 1},
          {"item": "gloves", "count": 2}, {"item": "strip", "count": 2}
        ]
      }
    }
  }
}
