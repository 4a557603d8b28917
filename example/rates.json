{
  "treatments": {
    "face": { "per_tile": 3 },
    "lift": { "per_tile": 9 },
    "cut out": { "per_tile": 12 },
    "clear mortar": { "per_tile": 5 },
    "clean": { "per_tile": 4.50 },
    "desalinate": { "per_tile": 6, "site_minimum": 80 },
    "bond": { "per_tile": 14 },
    "fill": { "per_tile": 8 },
    "retouch": { "per_tile": 16 },
    "set": { "per_tile": 11 }
  },
  "steps": {
    "crack": ["clean", "bond", "fill", "retouch"],
    "lost_glaze": ["clean", "fill", "retouch"],
    "loose": ["face", "lift", "clear mortar", "clean", "desalinate", "set"],
    "beyond_repair": ["cut out", "clear mortar", "set"],
    "gap": ["clear mortar", "set"]
  },
  "setup": { "lifted": 60, "in_place": 15 },
  "patterns": {
    "barra": { "replica": 28, "color_trial": 35 },
    "camelia": { "replica": 42, "color_trial": 50 },
    "figura": { "replica": 130, "color_trial": 90 }
  },
  "kiln": { "capacity": 3, "per_load": 70 },
  "site_minimum": 350
}
