{"first_day": "2027-05-10", "sun_percent": [90, 90, 90, 90]}
