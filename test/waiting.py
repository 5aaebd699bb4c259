#!/usr/bin/env python3
"""Checks that a large run doesn't crawl when most of its towers have to wait for weeks."""
import json
import os
import random
import resource
import subprocess

TOWERS = 1000
DAYS = 30
T = [f"T{i}" for i in range(TOWERS)]


def network(uplinks, links, villages, panel_watts=lambda name: 500):
    return {
        "towers": [{"name": name, "uplink": name in uplinks, "battery_wh": 2400, "load_watts": 50,
                    "panel_watts": panel_watts(name)} for name in T],
        "links": links,
        "villages": [{"name": f"V{n}", "towers": towers} for n, towers in enumerate(villages)],
    }


def silence(tower, start, minutes):
    return {"tower": tower, "date": f"2027-05-{1 + start // 1440:02}",
            "time": f"{start % 1440 // 60:02}:{start % 60:02}", "minutes": minutes}


def run(map_, conditions, *options, limit=resource.RLIM_INFINITY):
    """Returns the report, and the seconds of CPU time that it took."""
    files = {"map": map_, "conditions": conditions,
             "forecast": {"first_day": "2027-05-01", "sun_percent": [90] * DAYS}}
    for name, contents in files.items():
        with open(name, "w") as file:
            json.dump(contents, file)

    before = os.times().children_user
    done = subprocess.run(
        [os.environ["PROGRAM"], "map", "forecast", "--conditions", "conditions", "--quiet", *options],
        capture_output=True, text=True,
        preexec_fn=lambda: resource.setrlimit(resource.RLIMIT_CPU, (limit, limit)))
    return done.stdout, os.times().children_user - before


pairs = [T[i:i + 2] for i in range(0, TOWERS, 2)]
ridge = network(T[::50], [[T[i], T[i - k]] for i in range(TOWERS) for k in (1, 2, 3) if i >= k],
                [["T0"]] + pairs[1:])
around = [[T[i], T[i - 1]] for i in range(TOWERS)]
ring = network(["T0"], around, pairs)
first_is_lost = {"silences": [silence("T0", 9 * 60 + 30, 50000)]}

rng = random.Random(1)
blips = [silence(rng.choice(T), at, 5) for at in range(0, DAYS * 1440, 5) if rng.random() < 0.7]
branches = [[T[i], T[rng.randrange(max(i - 30, 0), i)]] for i in range(1, TOWERS)]

# In dull weather T1 never reads full again, and once the ring breaks, half of the villages need it.
# Meanwhile a huge battery is tested for weeks, so there's always a trial that might have to end.
broken_ring = network(["T0"], around, pairs, lambda name: 500 if name == "T1" else 3000)
broken_ring["towers"].append(
    {"name": "Huge", "uplink": True, "battery_wh": 60000, "load_watts": 50, "panel_watts": 30000})
ring_breaks = {"silences": [silence(T[TOWERS // 2], 2 * 1440, 50000)], "sun_percent": [90] + [32] * DAYS}

cases = {
    "one lost tower": (ridge, first_is_lost),
    "one ring": (ring, {}),
    # No two checks are alike, so it's no help to remember the last one's answers.
    "a ring with poor radios": (ring, {"silences": blips}),
    "a tree, where most await a short trial": (network(["T0"], branches, rng.sample(pairs, 200)), {}),
    "a broken ring, with a tower that stays out": (broken_ring, ring_breaks),
}
slow = []
for name, (map_, conditions) in cases.items():
    # A run that calls every tower for the whole forecast, with none waiting, sets the pace. It's
    # taken afresh each time, as the machine's load changes.
    report, pace = run(ridge, first_is_lost, "--only", "T0")
    assert "It was still silent at the end." in report
    limit = 6 * pace

    report, seconds = run(map_, conditions, limit=int(limit) + 2)
    print(f"{name}: {seconds:.1f} s, of {limit:.1f} allowed")
    if seconds > limit:
        slow.append(name)
    else:
        assert report.lower().count("when it was last ready") > TOWERS / 10, name

assert not slow, slow
