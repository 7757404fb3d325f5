{
  "title": "Gearbox cell, line 3",
  "arm": {
    "upper_arm": { "length": 325, "width": 80 },
    "forearm": { "length": 275, "width": 56 },
    "shoulder": { "min": -132, "max": 132 },
    "elbow": { "min": -145, "max": 145 }
  },
  "base": {
    "plate": { "from": { "x": -125, "y": -75 }, "to": { "x": 75, "y": 75 } },
    "bolts": [
      { "x": -100, "y": -50 }, { "x": 50, "y": -50 }, { "x": 50, "y": 50 }, { "x": -100, "y": 50 }
    ]
  },
  "table": {
    "width": 1400,
    "depth": 1000,
    "first_hole": { "x": 50, "y": 50 },
    "pitch": { "x": 50, "y": 50 },
    "columns": 27,
    "rows": 19,
    "hole_diameter": 10
  },
  "obstacles": [
    { "name": "Camera post", "shape": "circle", "center": { "x": 560, "y": 790 }, "diameter": 60 },
    { "name": "Press", "shape": "box", "from": { "x": 1030, "y": 690 }, "to": { "x": 1320, "y": 930 } },
    { "name": "Guard", "shape": "polygon", "corners": [
      { "x": 60, "y": 60 }, { "x": 420, "y": 60 }, { "x": 420, "y": 130 },
      { "x": 130, "y": 130 }, { "x": 130, "y": 360 }, { "x": 60, "y": 360 }
    ] }
  ],
  "stations": [
    { "name": "Feeder", "at": { "x": 290, "y": 520 } },
    { "name": "Inspection", "at": { "x": 760, "y": 850 } },
    { "name": "Press nest", "at": { "x": 1080, "y": 600 } },
    { "name": "Outfeed", "at": { "x": 1110, "y": 240 } }
  ],
  "route": { "stops": ["Feeder", "Inspection", "Press nest", "Outfeed"], "tuck": 140 }
}
