{
  "health_percent": {
    "Sarangkot": 96, "Beni": 88, "Dhampus": 72, "Panchase": 38, "Mohare": 91,
    "Poon Hill": 83, "Tadapani": 65, "Khopra": 54, "Chhomrong": 90
  },
  "silences": [{"tower": "Poon Hill", "date": "2027-05-11", "time": "14:00", "minutes": 180}]
}
