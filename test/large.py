#!/usr/bin/env python3
"""Runs a network far larger than any cooperative's, and checks the log and the report by itself."""
import json
import os
import random
import re
import signal
import subprocess
import time

TOWERS = 500
DAYS = 30
MONSOON_DAYS = 120
CLEAR_DAY = [0] * 6 + [10, 35, 60, 80, 95, 100, 100, 95, 80, 60, 35, 10] + [0] * 6

rng = random.Random(1)
names = [f"T{n}" for n in range(TOWERS)]
uplinks = set(names[::50])
neighbors = {name: set() for name in names}
for n in range(1, TOWERS):
    for other in (n - 1, rng.randrange(max(n - 20, 0), n)):
        neighbors[names[n]].add(names[other])
        neighbors[names[other]].add(names[n])
villages = [[names[n]] if n % 40 == 0 else names[n:n + 2] for n in range(0, TOWERS, 2)]
health = {name: rng.randint(30, 100) for name in names}
equipment = {}
for name in names:
    load = rng.randint(20, 150)
    equipment[name] = {"battery_wh": load * rng.randint(36, 72), "load_watts": load,
                       "panel_watts": load * rng.randint(8, 12)}

files = {
    "map": {
        "towers": [{"name": name, "uplink": name in uplinks, **equipment[name]} for name in names],
        "links": [[a, b] for a in names for b in sorted(neighbors[a]) if a < b],
        "villages": [{"name": f"V{n}", "towers": towers} for n, towers in enumerate(villages)],
    },
    "forecast": {"first_day": "2027-05-01", "sun_percent": [rng.randint(50, 100) for _ in range(DAYS)]},
    "conditions": {
        "health_percent": health,
        "silences": [
            {"tower": rng.choice(names), "date": f"2027-05-{rng.randint(1, 15):02}",
             "time": f"{rng.randrange(24):02}:00", "minutes": rng.randint(5, 600)}
            for _ in range(200)
        ],
    },
    "monsoon": {"first_day": "2027-06-01", "sun_percent": [rng.randint(10, 90) for _ in range(MONSOON_DAYS)]},
    "long_monsoon": {"first_day": "2027-06-01", "sun_percent": [70, 20, 10, 50] * 600},
}
for name, contents in files.items():
    with open(name, "w") as file:
        json.dump(contents, file)

command = [os.environ["PROGRAM"], "map", "forecast", "--conditions", "conditions"]


def run(*options):
    return subprocess.run(command + list(options), capture_output=True, text=True, check=True)


def ranking(report):
    """Returns each row's tower, hours, low and high ends of its range, and percentage, as printed."""
    return re.findall(r"^ *\d+  (T\d+) +([\d.]+) +([\d.]+)-([\d.]+) +(\d+)%", report, re.M)


def tenths(hours):
    return int(hours.replace(".", ""))


# A model of the network and of the monsoon, which shares nothing with the program.

sunshine = [clear * sun for sun in files["monsoon"]["sun_percent"] for clear in CLEAR_DAY]


def connected(down):
    online = uplinks - down
    edge = online
    while edge:
        edge = set().union(*(neighbors[tower] for tower in edge)) - down - online
        online = online | edge
    return [not online.isdisjoint(towers) for towers in villages]


def survives(down):
    return all(connected(down))


def dark_hours(tower, capacity, share):
    panel, load = equipment[tower]["panel_watts"], equipment[tower]["load_watts"]
    charge, dark = capacity, []
    for sun in sunshine:
        charge = min(max(charge + panel * sun // 10 * share // 100 - load * 1000, 0), capacity)
        dark.append(charge == 0)
    return dark


def dark_at_best_and_worst(rows):
    best = {name: [False] * len(sunshine) for name in names}
    worst = {name: [True] * len(sunshine) for name in names}
    for tower, _, low, high, _ in rows:
        tenth = equipment[tower]["load_watts"] * 100
        best[tower] = dark_hours(tower, tenths(high) * tenth, 100)
        worst[tower] = dark_hours(tower, tenths(low) * tenth, 80)
    return best, worst


def cut_off_counts(dark):
    hours = [connected({name for name in names if dark[name][hour]}) for hour in range(len(sunshine))]
    return [village.count(False) for village in zip(*hours)]


def after_replacing(towers, worst):
    return cut_off_counts(worst | {t: dark_hours(t, equipment[t]["battery_wh"] * 1000, 80) for t in towers})


# The checks.

def check_log(log, more_at_once_than):
    """The network could spare each tower that was tested, and many were out together."""
    out, most_out = set(), 0
    for tower, event in re.findall(r"  (T\d+): (.*)", log):
        if event.endswith("started"):
            out.add(tower)
            most_out = max(most_out, len(out))
            assert survives(out) if event.startswith("full") else out == {tower}, (tower, event)
            assert event.startswith("full") == survives({tower}), (tower, event)
        elif event == "full again":
            out.remove(tower)
    assert most_out > more_at_once_than, most_out


def check_ranking(report):
    """Most batteries are ranked, in order and within their ranges, and the rest are explained."""
    rows = ranking(report)
    hours = [float(row[1]) for row in rows]
    assert hours == sorted(hours) and len(rows) > TOWERS * 0.9, len(rows)
    for tower, likely, low, high, of_rating in rows:
        rated_hours = equipment[tower]["battery_wh"] / equipment[tower]["load_watts"]
        assert float(low) <= rated_hours * health[tower] / 100 <= float(high), tower

        # The hours are rounded to a tenth, and the percentage to a whole number.
        assert abs(int(of_rating) - 100 * float(likely) / rated_hours) <= 0.501 + 5 / rated_hours, tower

    explained = re.findall(r"^  (T\d+): ", report, re.M)
    assert {row[0] for row in rows} | set(explained) == set(names)


def check_only(chosen):
    """With --only, each chosen tower is tested or skipped, and the others are just named."""
    only = run(*(f"--only={name}" for name in chosen))
    check_log(only.stderr, more_at_once_than=10)
    report, _, others = only.stdout.partition("\nNot chosen for this run\n")
    left_out = [name for name in names if name not in chosen]
    assert others == (f"  {', '.join(left_out)}.\n" if left_out else "")

    tested = re.findall(r"  (T\d+): \w+ trial started", only.stderr)
    skipped = re.findall(r"^  (T\d+): ", report.partition("\nSkipped\n")[2].split("\n\n")[0], re.M)
    assert sorted(tested + skipped) == sorted(chosen)


def check_outlook(plain):
    """The outlook comes in good time, changes nothing above it, and agrees with the model."""
    started = time.monotonic()
    ahead = run("--monsoon", "monsoon")
    assert time.monotonic() - started < 30
    assert ahead.stderr == plain.stderr
    assert ahead.stdout.startswith(plain.stdout + "\nMonsoon outlook, 2027-06-01 to 2027-09-28\n")

    rows = ranking(plain.stdout)
    best, worst = dark_at_best_and_worst(rows)
    to_replace = re.findall(r"^  (T\d+): .* Needed by V", ahead.stdout, re.M)
    after = after_replacing(to_replace, worst)
    check_replacements(ahead.stdout, to_replace, worst, after)
    check_village_hours(ahead.stdout, cut_off_counts(best), cut_off_counts(worst), after)


def check_replacements(report, to_replace, worst, after):
    """Wear is judged truly, and the listed batteries do as well as all that may be worn."""
    sound = {tower for tower, _, low, _, _ in ranking(report)
             if tenths(low) * equipment[tower]["load_watts"] >= 8 * equipment[tower]["battery_wh"]}
    candidates = set(names) - sound
    assert all(health[tower] >= 80 for tower in sound)
    assert all(health[tower] < 80 for tower in re.findall(r"^  (T\d+): \d+% of its", report, re.M))
    assert set() < set(to_replace) < candidates
    assert after == after_replacing(candidates, worst)


def check_village_hours(report, at_best, at_worst, after):
    """Each village's printed counts are right, and the one with the most hours comes first."""
    counts = enumerate(zip(at_best, at_worst, after))
    expected = sorted(((n, *hours) for n, hours in counts if hours[1]), key=lambda line: -line[2])
    printed = re.findall(r"^  V(\d+): (\d+)-(\d+) hours, .* At most (\d+) after", report, re.M)
    assert [tuple(map(int, line)) for line in printed] == expected


def check_late_signal(report):
    """A signal that comes once the trials are over doesn't lose the outlook."""
    late = subprocess.Popen(command + ["--monsoon", "long_monsoon", "--quiet"], stdout=subprocess.PIPE, text=True)
    assert late.stdout.read(len(report)) == report
    time.sleep(0.2)
    late.terminate()
    assert "\nBatteries to replace\n" in late.stdout.read()
    assert late.wait() == -signal.SIGTERM


plain = run()
check_log(plain.stderr, more_at_once_than=100)
check_ranking(plain.stdout)
check_only(rng.sample(names, 40))
check_only(names)
check_outlook(plain)
check_late_signal(plain.stdout)
