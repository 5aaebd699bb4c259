# Reviews

## 2027-01-09, at 1882e05
One bug, of speed. No wrong answer, broken safety rule or panic was found.

### Bug: one lost tower makes a large run take minutes
Run this with 3000 as its argument, and then `tmp/main map forecast --conditions lost`. T0 is a
village's only tower, and goes silent for good during its short trial.

    import json, sys
    n = int(sys.argv[1]); T = [f"T{i}" for i in range(n)]
    json.dump({"towers": [{"name": t, "uplink": i % 50 == 0, "battery_wh": 2400, "load_watts": 50,
                           "panel_watts": 500} for i, t in enumerate(T)],
               "links": [[T[i], T[i - k]] for i in range(n) for k in (1, 2, 3) if i >= k],
               "villages": [{"name": f"V{i}", "towers": T[i:i + 2] if i else ["T0"]}
                            for i in range(0, n, 2)]}, open("map", "w"))
    json.dump({"first_day": "2027-05-01", "sun_percent": [90] * 30}, open("forecast", "w"))
    json.dump({"silences": [{"tower": "T0", "date": "2027-05-01", "time": "09:30", "minutes": 50000}]},
              open("lost", "w"))

It should take seconds. README.md gives about 40 s for 3,000 towers, and this run has just one trial
to make. The report did come, but after 14 minutes, with nothing logged past the first morning:

| Towers | Without `--conditions`, all tested | With it, one tested |
|-|-|-|
| 80 | 0.2 s | 1.1 s |
| 500 | 0.7 s | 26 s |
| 3,000 | 18 s | 871 s |

On a similar map of 500, it took 21 s with a 30-day forecast and 59 s with a 90-day one. At a small
cooperative's size it doesn't matter.

### For the owner to decide
These follow the written rules, or are gaps that README.md or NOTES.md names. Each was tried. Unless
it says otherwise, a tower has 2400 Wh, a 50 W load and a 500 W panel.
1. **Should a storm's harm show in the report?** Uplinks A and B serve one village, and B's health is
   40%. The forecast is four days of 100%, and the real sun is `[100, 0, 10, 100]`. A stays paused
   until 08:30 on the sunless day. By a separate model, the village is then cut off for 15 hours,
   against 5 with no trial. Neither the log nor the report says that A went dark. The report shows
   it as a sound battery, with a trial that went to plan.
2. **Should a silent village lose its protection?** A village is served only by C, which is linked to
   uplinks A and B. With A and C silent from the start, `--only B` gives B a full trial, down to
   24.21 V. If A is dead and C has only lost its radio, B is the village's last route.
3. **Should one lost tower stop the whole run?** With the example map and forecast, silence Khopra
   from 2027-05-10 09:30 for 30000 minutes. The other nine towers are all skipped, seven of them for
   the sake of Paudwar, whose only tower is Khopra. Rules 1 and 2 call for that. But NOTES.md also
   says that a village whose routes have all been silent for 15 minutes "holds up no trial", which
   isn't so here. A second run with `--only` is the way round it.
4. **Should a battery that may be worn be listed?** A village's only tower has 3500 Wh at 73% health,
   with two days of 100%. Its short trial shows 80%, with a range of 46.6-70.0 hours. In a monsoon of
   `[50, 0, 0, 50]` the village loses up to 16 hours, "At most 16 after replacement", and no battery
   is listed.
5. **Should Ctrl-C hide the warning about a weak battery?** With the example map and forecast, and
   Beni at 1% health, a whole run says that its battery may be too weak to pause. After Ctrl-C on
   the seventh day, it says only "The command was interrupted before its turn".
6. **Is "came down to the safe floor" the right wording for a very weak battery?** A village's only
   tower, with 1800 Wh at 3% health, is given that reason at 25.38 V. Its floor is 24.80 V, which the
   next order would have passed.

### What was tried
- 12,000 drawn runs of 1 to 9 towers, with 28,464 trials, against a model written for this review.
  They had weak and huge batteries, silences, 80% or more of the forecast sun, and `--only` in half.
  The model checked who may be out together, each floor minute by minute, the ranges, the ranking's
  order, which towers are skipped or not chosen, the villages' hours and the batteries to replace.
- Names in Devanagari, with joiners, commas, spaces or a leading dash, in the map and with `--only`.
  Empty, nearly right and non-UTF-8 names for `--only`.
- Files that were cut short, doubled, piped in, reached through a link, or had a byte order mark,
  repeated keys or fractions. Equipment, dates, silences and `--speed` at their limits.
- Ctrl-C with `--only` and `--monsoon`, a hangup under nohup, a 22 s suspension, and a full disk for
  the report and for the log.
- Up to 3,000 towers, long chains, a year's forecast, and an outlook with all but one tower unmeasured.
