{
  "title": "Mock exam", "currency": "USD",
  "settings": {"students": 10, "sittings": 2, "repeat_percent": 20, "flasks": [50, 250, 500, 1000]},
  "lab": {
    "chemicals": {
      "acid": {"name": "Acid", "stocks": [{"strength": 2, "size": 25, "price": 7.5, "in_store": 10}]},
      "dye": {"name": "Dye", "unit": "percent", "stocks": [{"strength": 1, "size": 100, "price": 9, "in_store": 40}]},
      "salt": {"name": "Salt", "stocks": [{"strength": 0.5, "size": 500, "price": 3}]}
    },
    "items": {
      "burette": {"name": "Burette", "kind": "glassware", "price": 30, "in_store": 3},
      "paper": {"name": "Filter paper", "kind": "consumable", "pack": 25, "price": 4.25},
      "stand": {"name": "Stand", "kind": "glassware", "price": 12}
    },
    "tasks": {
      "a": {
        "title": "Titration",
        "portions": [
          {"chemical": "acid", "strength": 0.1, "volume": 50, "dispenser": "burette"},
          {"chemical": "dye", "strength": 1, "volume": 2}
        ],
        "pieces": [{"item": "burette", "count": 1}, {"item": "paper", "count": 3}]
      },
      "b": {
        "title": "Kinetics",
        "portions": [
          {"chemical": "acid", "strength": 0.1, "volume": 25},
          {"chemical": "acid", "strength": 0.002, "volume": 20, "dispenser": "pipette"},
          {"chemical": "dye", "strength": 0.01, "volume": 10}
        ],
        "pieces": [{"item": "burette", "count": 1}]
      },
      "c": {
        "title": "Brine", "is_picked": false,
        "portions": [{"chemical": "salt", "strength": 3, "volume": 10}]
      }
    }
  }
}
