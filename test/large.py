#!/usr/bin/env python3
"""Runs a network far larger than any cooperative's, and checks the log and the report by itself."""
import json
import os
import random
import re
import subprocess

TOWERS = 500
DAYS = 30

rng = random.Random(1)
names = [f"T{n}" for n in range(TOWERS)]
uplinks = set(names[::50])
neighbors = {name: set() for name in names}
for n in range(1, TOWERS):
    for other in (n - 1, rng.randrange(max(n - 20, 0), n)):
        neighbors[names[n]].add(names[other])
        neighbors[names[other]].add(names[n])
villages = [[names[n]] if n % 40 == 0 else names[n:n + 2] for n in range(0, TOWERS, 2)]
health = {name: rng.randint(30, 100) for name in names}
equipment = {}
for name in names:
    load = rng.randint(20, 150)
    equipment[name] = {"battery_wh": load * rng.randint(36, 72), "load_watts": load,
                       "panel_watts": load * rng.randint(8, 12)}

files = {
    "map": {
        "towers": [{"name": name, "uplink": name in uplinks, **equipment[name]} for name in names],
        "links": [[a, b] for a in names for b in sorted(neighbors[a]) if a < b],
        "villages": [{"name": f"V{n}", "towers": towers} for n, towers in enumerate(villages)],
    },
    "forecast": {"first_day": "2027-05-01", "sun_percent": [rng.randint(50, 100) for _ in range(DAYS)]},
    "conditions": {
        "health_percent": health,
        "silences": [
            {"tower": rng.choice(names), "date": f"2027-05-{rng.randint(1, 15):02}",
             "time": f"{rng.randrange(24):02}:00", "minutes": rng.randint(5, 600)}
            for _ in range(200)
        ],
    },
}
for name, contents in files.items():
    with open(name, "w") as file:
        json.dump(contents, file)

run = subprocess.run(
    [os.environ["PROGRAM"], "map", "forecast", "--conditions", "conditions"],
    capture_output=True, text=True, check=True,
)


def survives(down):
    online = uplinks - down
    edge = online
    while edge:
        edge = set().union(*(neighbors[tower] for tower in edge)) - down - online
        online = online | edge
    return all(online.intersection(towers) for towers in villages)


out, most_out = set(), 0
for tower, event in re.findall(r"  (T\d+): (.*)", run.stderr):
    if event.endswith("started"):
        out.add(tower)
        most_out = max(most_out, len(out))
        assert survives(out) if event.startswith("full") else out == {tower}, (tower, event)
        assert event.startswith("full") == survives({tower}), (tower, event)
    elif event == "full again":
        out.remove(tower)
assert most_out > 100, most_out

rows = re.findall(r"^ *\d+  (T\d+) +([\d.]+) +([\d.]+)-([\d.]+) +(\d+)%", run.stdout, re.M)
hours = [float(row[1]) for row in rows]
assert hours == sorted(hours) and len(rows) > TOWERS * 0.9, len(rows)
for tower, likely, low, high, of_rating in rows:
    rated_hours = equipment[tower]["battery_wh"] / equipment[tower]["load_watts"]
    assert float(low) <= rated_hours * health[tower] / 100 <= float(high), tower

    # The hours are rounded to a tenth, and the percentage to a whole number.
    assert abs(int(of_rating) - 100 * float(likely) / rated_hours) <= 0.501 + 5 / rated_hours, tower

explained = re.findall(r"^  (T\d+): ", run.stdout, re.M)
assert {row[0] for row in rows} | set(explained) == set(names)
