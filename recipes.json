[
  {
    "name": "water-pump",
    "pattern": [1, 3, 2, 4],
    "rundown": { "min": 720, "max": 1440 },
    "max_drag": 2,
    "snug_torque": 6,
    "target_torque": 25,
    "torque": { "min": 23, "max": 27 },
    "angle": { "min": 40, "max": 80 }
  },
  {
    "name": "wheel-hub",
    "pattern": [1, 3, 5, 2, 4],
    "rundown": { "min": 1440, "max": 2520 },
    "max_drag": 8,
    "snug_torque": 30,
    "target_torque": 120,
    "torque": { "min": 112, "max": 128 },
    "angle": { "min": 45, "max": 90 }
  },
  {
    "name": "oil-pan",
    "pattern": [3, 8, 2, 7, 4, 9, 1, 6, 5, 10],
    "rundown": { "min": 1080, "max": 2160 },
    "max_drag": 0.8,
    "snug_torque": 2.5,
    "target_torque": 10,
    "torque": { "min": 9.5, "max": 10.5 },
    "angle": { "min": 120, "max": 240 }
  }
]
