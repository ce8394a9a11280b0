{
  "exhaust_capacity_lps": 1200,
  "rooms": [
    { "name": "corridor", "setpoint_pa": -2.5, "min_supply_lps": 0, "max_supply_lps": 500 },
    { "name": "prep", "setpoint_pa": -10, "min_supply_lps": 20, "max_supply_lps": 300, "general_exhaust_lps": 40 },
    { "name": "synthesis", "setpoint_pa": -20, "min_supply_lps": 50, "max_supply_lps": 1000, "general_exhaust_lps": 60 },
    { "name": "store", "setpoint_pa": -30, "min_supply_lps": 0, "max_supply_lps": 100, "general_exhaust_lps": 80 }
  ],
  "doorways": [
    { "name": "entrance", "clean": "outside", "dirty": "corridor", "gap_cm2": 300, "door_cm2": 20000 },
    { "name": "prep door", "clean": "corridor", "dirty": "prep", "gap_cm2": 200, "door_cm2": 18000, "protected": true },
    { "name": "synthesis door", "clean": "corridor", "dirty": "synthesis", "gap_cm2": 200, "door_cm2": 18000, "protected": true },
    { "name": "hatch", "clean": "prep", "dirty": "synthesis", "gap_cm2": 50, "door_cm2": 3600 },
    { "name": "store door", "clean": "prep", "dirty": "store", "gap_cm2": 100, "door_cm2": 16000, "protected": true }
  ],
  "hoods": [
    { "name": "prep hood", "room": "prep", "width_mm": 1500, "max_sash_mm": 600, "face_velocity_mps": 0.5, "min_exhaust_lps": 60 },
    { "name": "synthesis left", "room": "synthesis", "width_mm": 1800, "max_sash_mm": 600, "face_velocity_mps": 0.5, "min_exhaust_lps": 70 },
    { "name": "synthesis right", "room": "synthesis", "width_mm": 1800, "max_sash_mm": 600, "face_velocity_mps": 0.5, "min_exhaust_lps": 70 }
  ]
}
