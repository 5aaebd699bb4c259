#!/usr/bin/env python3
"""Checks that a large run doesn't crawl when most of its towers have to wait for weeks."""
import json
import os
import resource
import subprocess

TOWERS = 1000
DAYS = 30
T = [f"T{i}" for i in range(TOWERS)]


def network(uplinks, links, villages):
    return {
        "towers": [{"name": name, "uplink": name in uplinks, "battery_wh": 2400, "load_watts": 50,
                    "panel_watts": 500} for name in T],
        "links": links,
        "villages": [{"name": f"V{n}", "towers": towers} for n, towers in enumerate(villages)],
    }


def silence(tower, start, minutes):
    return {"tower": tower, "date": f"2027-05-{1 + start // 1440:02}",
            "time": f"{start % 1440 // 60:02}:{start % 60:02}", "minutes": minutes}


def run(map_, silences, *options, limit=resource.RLIM_INFINITY):
    """Returns the report, and the seconds of CPU time that it took."""
    files = {"map": map_, "conditions": {"silences": silences},
             "forecast": {"first_day": "2027-05-01", "sun_percent": [90] * DAYS}}
    for name, contents in files.items():
        with open(name, "w") as file:
            json.dump(contents, file)

    before = os.times().children_user
    done = subprocess.run(
        [os.environ["PROGRAM"], "map", "forecast", "--conditions", "conditions", "--quiet", *options],
        capture_output=True, text=True,
        preexec_fn=lambda: resource.setrlimit(resource.RLIMIT_CPU, (limit, limit)))
    return done.stdout, os.times().children_user - before


pairs = [T[i:i + 2] for i in range(0, TOWERS, 2)]
ridge = network(T[::50], [[T[i], T[i - k]] for i in range(TOWERS) for k in (1, 2, 3) if i >= k],
                [["T0"]] + pairs[1:])
ring = network(["T0"], [[T[i], T[i - 1]] for i in range(TOWERS)], pairs)
first_is_lost = [silence("T0", 9 * 60 + 30, 50000)]

# A run that calls every tower for the whole forecast, with none waiting, sets this machine's pace.
report, pace = run(ridge, first_is_lost, "--only", "T0")
assert "It was still silent at the end." in report
limit = 6 * pace

cases = {
    "one lost tower": (ridge, first_is_lost),
    "one ring": (ring, []),
}
slow = []
for name, (map_, silences) in cases.items():
    report, seconds = run(map_, silences, limit=int(limit) + 2)
    print(f"{name}: {seconds:.1f} s, of {limit:.1f} allowed")
    if seconds > limit:
        slow.append(name)
    else:
        assert report.count("When it was last ready") > TOWERS / 10, name

assert not slow, slow
