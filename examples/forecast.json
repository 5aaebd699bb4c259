{"first_day": "2027-05-10", "sun_percent": [95, 90, 85, 30, 20, 80, 90, 90, 85, 80, 75, 70, 50, 30]}
