# Reviews

## 2027-01-09, at 1882e05
One bug, of speed. No wrong answer, broken safety rule or panic was found.

### Bug: one lost tower makes a large run take minutes
Run this with 3000 as its argument, and then `tmp/main map forecast --conditions lost`. T0 is a
village's only tower, and goes silent for good during its short trial.

    import json, sys
    n = int(sys.argv[1]); T = [f"T{i}" for i in range(n)]
    json.dump({"towers": [{"name": t, "uplink": i % 50 == 0, "battery_wh": 2400, "load_watts": 50,
                           "panel_watts": 500} for i, t in enumerate(T)],
               "links": [[T[i], T[i - k]] for i in range(n) for k in (1, 2, 3) if i >= k],
               "villages": [{"name": f"V{i}", "towers": T[i:i + 2] if i else ["T0"]}
                            for i in range(0, n, 2)]}, open("map", "w"))
    json.dump({"first_day": "2027-05-01", "sun_percent": [90] * 30}, open("forecast", "w"))
    json.dump({"silences": [{"tower": "T0", "date": "2027-05-01", "time": "09:30", "minutes": 50000}]},
              open("lost", "w"))

It should take seconds. README.md gives about 40 s for 3,000 towers, and this run has just one trial
to make. The report did come, but after 14 minutes, with nothing logged past the first morning:

| Towers | Without `--conditions`, all tested | With it, one tested |
|-|-|-|
| 80 | 0.2 s | 1.1 s |
| 500 | 0.7 s | 26 s |
| 3,000 | 18 s | 871 s |

On a similar map of 500, it took 21 s with a 30-day forecast and 59 s with a 90-day one. At a small
cooperative's size it doesn't matter.

### For the owner to decide
These follow the written rules, or are gaps that README.md or NOTES.md names. Each was tried. Unless
it says otherwise, a tower has 2400 Wh, a 50 W load and a 500 W panel.
1. **Should a storm's harm show in the report?** Uplinks A and B serve one village, and B's health is
   40%. The forecast is four days of 100%, and the real sun is `[100, 0, 10, 100]`. A stays paused
   until 08:30 on the sunless day. By a separate model, the village is then cut off for 15 hours,
   against 5 with no trial. Neither the log nor the report says that A went dark. The report shows
   it as a sound battery, with a trial that went to plan.
2. **Should a silent village lose its protection?** A village is served only by C, which is linked to
   uplinks A and B. With A and C silent from the start, `--only B` gives B a full trial, down to
   24.21 V. If A is dead and C has only lost its radio, B is the village's last route.
3. **Should one lost tower stop the whole run?** With the example map and forecast, silence Khopra
   from 2027-05-10 09:30 for 30000 minutes. The other nine towers are all skipped, seven of them for
   the sake of Paudwar, whose only tower is Khopra. Rules 1 and 2 call for that. But NOTES.md also
   says that a village whose routes have all been silent for 15 minutes "holds up no trial", which
   isn't so here. A second run with `--only` is the way round it.
4. **Should a battery that may be worn be listed?** A village's only tower has 3500 Wh at 73% health,
   with two days of 100%. Its short trial shows 80%, with a range of 46.6-70.0 hours. In a monsoon of
   `[50, 0, 0, 50]` the village loses up to 16 hours, "At most 16 after replacement", and no battery
   is listed.
5. **Should Ctrl-C hide the warning about a weak battery?** With the example map and forecast, and
   Beni at 1% health, a whole run says that its battery may be too weak to pause. After Ctrl-C on
   the seventh day, it says only "The command was interrupted before its turn".
6. **Is "came down to the safe floor" the right wording for a very weak battery?** A village's only
   tower, with 1800 Wh at 3% health, is given that reason at 25.38 V. Its floor is 24.80 V, which the
   next order would have passed.

### What was tried
- 12,000 drawn runs of 1 to 9 towers, with 28,464 trials, against a model written for this review.
  They had weak and huge batteries, silences, 80% or more of the forecast sun, and `--only` in half.
  The model checked who may be out together, each floor minute by minute, the ranges, the ranking's
  order, which towers are skipped or not chosen, the villages' hours and the batteries to replace.
- Names in Devanagari, with joiners, commas, spaces or a leading dash, in the map and with `--only`.
  Empty, nearly right and non-UTF-8 names for `--only`.
- Files that were cut short, doubled, piped in, reached through a link, or had a byte order mark,
  repeated keys or fractions. Equipment, dates, silences and `--speed` at their limits.
- Ctrl-C with `--only` and `--monsoon`, a hangup under nohup, a 22 s suspension, and a full disk for
  the report and for the log.
- Up to 3,000 towers, long chains, a year's forecast, and an outlook with all but one tower unmeasured.

## 2027-01-09, second review, at 9584b44
No new bug. The code hasn't changed since the review above, so its speed bug is still open.

### Another input for the speed bug
A large run can take minutes with no silence at all. Make the script above into one ring, with
`"uplink": i == 0`, links `[T[i], T[i - 1]]` for every i, and `T[i:i + 2]` for every village. Then run
`tmp/main map forecast`. 3,000 towers took 150 s and 500 took 5.6 s, with just 43 trials in each.
README.md gives about 40 s and 1 s. No cooperative has such a ring, but it's worth timing a cure on.
Grids, trees and maps linked by distance took 7 to 15 s at 3,000, and a ring with 60 uplinks 57 s.

### For the owner to decide
Each was tried. The first four follow the written rules.
1. **Should a new battery be listed for replacement?** A village's only tower has a battery of
   4800 Wh in full health, a 20 W load and a 300 W panel, so it lasts 240 hours. With the example
   forecast, its short trial shows 140.0 hours, with a range of 93.3-280.0. In a monsoon of
   `[50, 0, 0, 0, 0, 50]`, "Batteries to replace" then has "58% of its rating. Needed by V", with no
   range beside it. The battery would last that monsoon. The list goes by the printed figure, as its
   ticket asked, but README.md's "A sound battery is never listed" isn't true of real batteries.
2. **Is "test it first" the right advice when a test can't help?** With a forecast of `[100, 100]`,
   that same tower's voltage falls too little to be ranked. With the example monsoon, its village is
   given 0-168 hours, and the battery is listed as "not measured, so test it first", though it has
   just been tested. `--only` gives the same again. A battery that's too weak to pause (2400 Wh at 2%,
   with a 50 W load) gets the same line. So the list can't tell the best battery from the worst.
3. **Should the report say that a tower has stopped answering?** With the example map and forecast,
   silence Beni from 2027-05-10 12:00 for 50000 minutes. It's never heard from in the 13 days that
   remain. The log has no line for it, and its reason is from the first morning: "When it was last
   ready, Nangi couldn't have done without it...". The only hint is in Mohare's reason, which has Beni
   as "out or silent". A dead uplink would look the same.
4. **Should full trials hold back for a short one that the forecast rules out?** Three uplinks have
   2400 Wh and a 50 W load. A has a 50 W panel, and is one village's only tower. B and C have 500 W
   panels, and share another. With a forecast of `[100, 10, 10, 10]`, nothing is tested. B and C are
   skipped since "towers with no alternative route were going first", though A never had enough sun
   to start. Naming all three with `--only` gets B tested.
5. **Should Ctrl-C save the report when nobody is reading the log?** Run 500 towers with the report
   going to a file, and the log to a pipe that isn't being read, as to a pager on its first page.
   After Ctrl-C the program ends in 10 s, and the file is empty, though README.md promises the report
   so far. This is the standard library's documented way of stopping, and the log has to fill the
   pipe first, so it isn't counted as a bug.

### What was tried
- 8,000 drawn runs of 1 to 7 towers, with 15,527 trials, against a model of the written rules (made
  after reading the code). It checked that each trial starts and ends at exactly the right check, the
  holding back for short trials, the reasons for endings and skips, the Measured column, the ranges,
  and who is in each section. The runs had storms far below the forecast, up to 40 silences, a leap
  day, and `--only` in 40%. Nothing differed, and 320 of them gave the same output with `--speed`.
- 300 runs with SIGINT, SIGTERM or SIGHUP at a random moment, 121 of them signaled twice. Each report
  agreed with its log, and had its outlook.
- A terminal closed during a run, a log piped to `head`, and all four files overwritten during a run.
- One kind of file given as another, repeated and missing options, nulls, links with one or three
  ends, times with a zone, and a date that only the Nepali calendar has.
- A 120-day outlook with every battery worn, on five shapes of 500 towers and two of 3,000. It added
  at most 0.2 s and 11 s.
