{
  "battery": {
    "charge_percent": [0, 10, 50, 100],
    "temperature_c": [-30, 0, 25, 45, 60],
    "sustained_w": [
      [0, 0, 0, 0, 0],
      [4000, 20000, 40000, 35000, 0],
      [12000, 50000, 90000, 80000, 0],
      [15000, 60000, 100000, 90000, 0]
    ],
    "peak_w": [
      [0, 0, 0, 0, 0],
      [4000, 26000, 55000, 45000, 0],
      [16000, 80000, 140000, 110000, 0],
      [20000, 90000, 160000, 125000, 0]
    ]
  },
  "burst": {"capacity_j": 200000, "refill_w": 2000, "reserve_j": 20000, "taper_ms": 10000},
  "driver": "drive",
  "loads": [
    {"name": "steering", "class": "essential", "priority": 100},
    {
      "name": "cooling", "class": "essential", "priority": 90,
      "steps_w": [500, 2000], "min_run_ms": 10000, "min_rest_ms": 5000
    },
    {"name": "drive", "class": "normal", "priority": 50},
    {
      "name": "heater", "class": "comfort", "priority": 20,
      "steps_w": [2000, 5000], "min_run_ms": 15000, "min_rest_ms": 10000,
      "urgency": {"every_ms": 1000, "up_to": 60}
    }
  ]
}
