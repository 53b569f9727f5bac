{
  "rheometers": ["north", "south"],
  "fixtures": { "plate-25": "smooth", "plate-40": "smooth", "serrated-25": "roughened" },
  "samples": [
    {
      "name": "hdpe",
      "aliquots": 4,
      "tolerance_percent": 5,
      "material": { "viscosity": 8000, "flow_index": 0.6, "slips_above_pa": 20000, "slip_length_mm": 0.2 },
      "tests": [
        { "name": "slow", "shear_rate": 0.1, "fixtures": ["plate-25"], "seconds_per_gap": 600 },
        { "name": "fast", "shear_rate": 10, "fixtures": ["plate-25", "serrated-25"] }
      ]
    },
    {
      "name": "clay-paste",
      "aliquots": 2,
      "tolerance_percent": 3,
      "material": { "viscosity": 250, "flow_index": 0.3, "slip_length_mm": 0.5, "roughened_slip_length_mm": 0.1 },
      "tests": [
        { "name": "flow", "shear_rate": 1, "gaps_mm": [2, 1], "fixtures": ["plate-40", "serrated-25"] }
      ]
    }
  ]
}
