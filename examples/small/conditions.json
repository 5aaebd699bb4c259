{
  "health_percent": {"Ramche": 45, "Khopra": 54},
  "silences": [{"tower": "Ramche", "date": "2027-05-10", "time": "02:00", "minutes": 30}]
}
