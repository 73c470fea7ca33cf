{
  "tolerance_mm": 10,
  "known_heights_mm": {
    "BM1": 24500,
    "Sluice": 23862
  },
  "readings": [
    {
      "sight": "backsight",
      "point": "BM1",
      "staff_mm": 1412
    },
    {
      "sight": "intermediate",
      "point": "N1",
      "staff_mm": 2105,
      "station": {
        "channel": "North",
        "distance_mm": 0
      }
    },
    {
      "sight": "intermediate",
      "point": "N2",
      "staff_mm": 2148,
      "station": {
        "channel": "North",
        "distance_mm": 20000
      }
    },
    {
      "sight": "intermediate",
      "point": "N3",
      "staff_mm": 2171,
      "station": {
        "channel": "North",
        "distance_mm": 40000
      }
    },
    {
      "sight": "foresight",
      "point": "TP1",
      "staff_mm": 1630
    },
    {
      "sight": "backsight",
      "point": "TP1",
      "staff_mm": 1275
    },
    {
      "sight": "intermediate",
      "point": "N4",
      "staff_mm": 1872,
      "station": {
        "channel": "North",
        "distance_mm": 60000
      }
    },
    {
      "sight": "intermediate",
      "point": "N5",
      "staff_mm": 1903,
      "station": {
        "channel": "North",
        "distance_mm": 80000
      }
    },
    {
      "sight": "foresight",
      "point": "TP2",
      "staff_mm": 1488
    },
    {
      "sight": "backsight",
      "point": "TP2",
      "staff_mm": 1356
    },
    {
      "sight": "intermediate",
      "point": "N6",
      "staff_mm": 1846,
      "station": {
        "channel": "North",
        "distance_mm": 100000
      }
    },
    {
      "sight": "intermediate",
      "point": "N7",
      "staff_mm": 1869,
      "station": {
        "channel": "North",
        "distance_mm": 120000
      }
    },
    {
      "sight": "foresight",
      "point": "Sluice",
      "staff_mm": 1556
    },
    {
      "sight": "backsight",
      "point": "Sluice",
      "staff_mm": 1520
    },
    {
      "sight": "intermediate",
      "point": "S1",
      "staff_mm": 2014,
      "station": {
        "channel": "South",
        "distance_mm": 0
      }
    },
    {
      "sight": "intermediate",
      "point": "S2",
      "staff_mm": 2026,
      "station": {
        "channel": "South",
        "distance_mm": 25000
      }
    },
    {
      "sight": "intermediate",
      "point": "S3",
      "staff_mm": 2021,
      "station": {
        "channel": "South",
        "distance_mm": 50000
      }
    },
    {
      "sight": "foresight",
      "point": "Sluice",
      "staff_mm": 1522
    },
    {
      "sight": "backsight",
      "point": "BM1",
      "staff_mm": 1105
    },
    {
      "sight": "intermediate",
      "point": "W1",
      "staff_mm": 1950,
      "station": {
        "channel": "West",
        "distance_mm": 0
      }
    },
    {
      "sight": "foresight",
      "point": "TP3",
      "staff_mm": 1240
    },
    {
      "sight": "backsight",
      "point": "TP3",
      "staff_mm": 1610
    },
    {
      "sight": "intermediate",
      "point": "W2",
      "staff_mm": 2180,
      "station": {
        "channel": "West",
        "distance_mm": 35000
      }
    },
    {
      "sight": "foresight",
      "point": "BM1",
      "staff_mm": 1498
    }
  ]
}
