{
  "towers": [
    {"name": "Sarangkot", "uplink": true, "battery_wh": 4800, "load_watts": 90, "panel_watts": 900},
    {"name": "Beni", "uplink": true, "battery_wh": 3600, "load_watts": 80, "panel_watts": 800},
    {"name": "Dhampus", "battery_wh": 2400, "load_watts": 50, "panel_watts": 500},
    {"name": "Panchase", "battery_wh": 2400, "load_watts": 55, "panel_watts": 600},
    {"name": "Mohare", "battery_wh": 3600, "load_watts": 70, "panel_watts": 750},
    {"name": "Poon Hill", "battery_wh": 2400, "load_watts": 50, "panel_watts": 500},
    {"name": "Tadapani", "battery_wh": 1800, "load_watts": 40, "panel_watts": 400},
    {"name": "Khopra", "battery_wh": 1800, "load_watts": 35, "panel_watts": 350},
    {"name": "Chhomrong", "battery_wh": 1200, "load_watts": 30, "panel_watts": 300},
    {"name": "Ramche", "battery_wh": 2400, "load_watts": 40, "panel_watts": 130}
  ],
  "links": [
    ["Sarangkot", "Dhampus"], ["Sarangkot", "Panchase"], ["Beni", "Mohare"], ["Beni", "Ramche"],
    ["Panchase", "Mohare"], ["Panchase", "Dhampus"], ["Mohare", "Poon Hill"], ["Mohare", "Ramche"],
    ["Dhampus", "Tadapani"], ["Poon Hill", "Tadapani"], ["Poon Hill", "Khopra"],
    ["Mohare", "Khopra"], ["Tadapani", "Chhomrong"], ["Dhampus", "Chhomrong"]
  ],
  "villages": [
    {"name": "Nangi", "towers": ["Mohare", "Ramche"]},
    {"name": "Bhadaure", "towers": ["Panchase", "Sarangkot"]},
    {"name": "Ghandruk", "towers": ["Dhampus", "Tadapani"]},
    {"name": "Ghorepani", "towers": ["Poon Hill", "Tadapani"]},
    {"name": "Paudwar", "towers": ["Khopra"]},
    {"name": "Sinuwa", "towers": ["Chhomrong"]}
  ]
}
