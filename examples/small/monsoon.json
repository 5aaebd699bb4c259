{"first_day": "2027-07-01", "sun_percent": [60, 0, 70]}
