{"first_day": "2027-07-01", "sun_percent": [50, 25, 20, 25, 60, 70, 70]}
