{
  "towers": [
    {"name": "Mohare", "uplink": true, "battery_wh": 2400, "load_watts": 50, "panel_watts": 500},
    {"name": "Ramche", "uplink": true, "battery_wh": 2400, "load_watts": 50, "panel_watts": 500},
    {"name": "Khopra", "battery_wh": 1800, "load_watts": 35, "panel_watts": 350}
  ],
  "links": [["Mohare", "Khopra"], ["Ramche", "Khopra"]],
  "villages": [
    {"name": "Nangi", "towers": ["Mohare", "Ramche"]},
    {"name": "Paudwar", "towers": ["Khopra"]}
  ]
}
