# Battery trials

This command finds out how long each relay tower of a mountain network can run on its battery. It
pauses the charging at simulated towers, follows the falling voltage, and ranks the batteries. It
tests several towers at once only when every village would survive their failure. Given the monsoon's
sunshine, it also says which villages may be cut off, and which batteries to replace.

## A few words
- A **check** is a radio call to all the towers at once, to read their voltages. There is one every
  five minutes.
- A **trial** is the test of one tower's battery. A **pause order** tells the tower to stop charging,
  and expires by itself after at most 15 minutes.
- A trial's **floor** is the voltage that the battery mustn't go below. A full battery reads 25.60 V.
- A **full trial** has a floor of 24.20 V. A tower that some village can't do without has no
  alternative route, and gets the **short trial**, which lasts at most an hour, has a floor of
  24.80 V, and runs alone.
- A tower is **out** while it's being tested or recharged, until it reads full again.
- A tower is **silent** if it missed the latest check, and **dark** if its battery is empty. A silent
  tower may have gone dark, or may just have lost its radio.

## A first run
A run needs a map and a forecast. All the files are JSON, and the ones shown here are in
examples/small/. There is also a network of ten towers in examples/.

**The map** has the towers, the links between them, and the towers that serve each village. A tower
with `"uplink": true` reaches the internet by itself. `battery_wh` is the battery's rating,
`load_watts` is what the tower uses, and `panel_watts` is its panel's output at noon on a clear day.

    {
      "towers": [
        {"name": "Mohare", "uplink": true, "battery_wh": 2400, "load_watts": 50, "panel_watts": 500},
        {"name": "Ramche", "uplink": true, "battery_wh": 2400, "load_watts": 50, "panel_watts": 500},
        {"name": "Khopra", "battery_wh": 1800, "load_watts": 35, "panel_watts": 350}
      ],
      "links": [["Mohare", "Khopra"], ["Ramche", "Khopra"]],
      "villages": [
        {"name": "Nangi", "towers": ["Mohare", "Ramche"]},
        {"name": "Paudwar", "towers": ["Khopra"]}
      ]
    }

**The forecast** gives each day's sunshine, as a percentage of a clear day's. The trials have to fit
into these days.

    {"first_day": "2027-05-10", "sun_percent": [90, 90, 90, 90]}

**The conditions** are optional, and only the simulator sees them. They can give each battery's real
`health_percent`, the radio's `silences`, and the `sun_percent` that really comes.

    {
      "health_percent": {"Ramche": 45, "Khopra": 54},
      "silences": [{"tower": "Ramche", "date": "2027-05-10", "time": "02:00", "minutes": 30}]
    }

Build the program with `stet build`, go into examples/small/, and run it:

    $ ../../tmp/main map.json forecast.json --conditions conditions.json
    2027-05-10 08:55  Khopra: short trial started
    2027-05-10 09:55  Khopra: trial ended: its hour was up
    2027-05-10 10:05  Khopra: full again
    2027-05-10 10:05  Mohare: full trial started
    2027-05-11 09:50  Mohare: trial ended: the voltage came down to the safe floor
    2027-05-11 12:55  Mohare: full again
    2027-05-11 12:55  Ramche: full trial started
    2027-05-11 15:25  Ramche: trial ended: the battery needed the rest of its charge to last until the sun returned
    2027-05-11 16:00  Ramche: full again
    Battery endurance, weakest first
    #  Tower   Hours      Range  Of rating  Trial  Started                    Measured
    1  Ramche   21.9  21.2-22.6        46%  full   2027-05-11 12:55   2h30m to 25.28 V
    2  Khopra   28.0  25.4-31.2        54%  short  2027-05-10 08:55   1h00m to 25.50 V
    3  Mohare   47.8  47.5-48.2       100%  full   2027-05-10 10:05  23h45m to 24.21 V

    Shortened
      Ramche: Ended early, with 2h30m measured: the battery needed the rest of its charge to last until the sun returned.
      Khopra: Short trial only, as there's no other route to Paudwar.

    Stopped answering, so check these
      Ramche: No answer for 0h30m in all, first at 2027-05-10 02:00.

The dated lines are the log, which goes to standard error unless you pass `--quiet`. The rest is the
report, which goes to standard output.
- **Hours** is the battery's endurance, which is the time from full to empty at the measured rate. Its
  **Range** allows for the meter's 10 mV steps. **Of rating** compares it with a new battery's.
- **Shortened** explains each trial that was less than a full one down to its floor. **Skipped** appears
  if a tower's turn never came, and gives the reason.
- **Stopped answering** has every tower that missed three checks or more in all, in the map's order.
  Each check counts as five minutes. The line also says if the tower was still silent at the last one.

The simulation runs as fast as it can. To watch it at an hour a second, add `--speed 3600`. The exit
code is 0 with a report, 2 for bad input, and 3 if the report couldn't be written.

Ctrl-C tells every paused tower to charge again, and prints the report so far. The program then ends
by the signal, which a shell shows as 130. **A log that nobody reads can cost that report:** if the log
goes to a pipe that has filled, as to a pager left on its first page, the program ends 10 s after Ctrl-C
without one. Use `--quiet`, or send the log to a file.

## How a trial goes
A trial starts when the battery is full, the network can spare the tower, and that day's sun would make
up for an hour's pause. Full trials hold back for a while to let the short ones go first, but only for
a tower that still has enough sun forecast to start.

The first pause order is sent before there's any rate to go by, and is safe for a battery that lasts an
hour. So a tower isn't paused until it has answered after an hour of darkness, which means between 19:00
and 06:00, or from 01:00 on the first night. A weaker battery is skipped, and the report says so.

An order is renewed only if, at the worst rate that the readings allow, the battery would stay at or
above its floor until the new expiry, and from then until it's full again, through any nights and dull
days. That's judged on 80% of the forecast sunshine, which also has to refill the battery within three
days. So most full trials end on their first afternoon, well above the floor, and are listed under
Shortened.

The run ends when its towers have all been tested and recharged, or when the forecast does. NOTES.md
has the finer rules.

## Testing only some towers
To test just the towers that a run skipped, or one with a new battery, name each with its own `--only`:

    $ ../../tmp/main map.json forecast.json --only Ramche --only Khopra --quiet
    Battery endurance, weakest first
    #  Tower   Hours      Range  Of rating  Trial  Started                    Measured
    1  Ramche   47.8  47.5-48.2       100%  full   2027-05-10 10:05  23h45m to 24.21 V
    2  Khopra   56.0  46.6-70.0       109%  short  2027-05-10 08:55   1h00m to 25.55 V

    Shortened
      Khopra: Short trial only, as there's no other route to Paudwar.

    Not chosen for this run
      Mohare.

A name that isn't exactly as in the map is refused before any trial, with exit code 2. The order of
the names doesn't matter, and nor do repeats. The other towers are never paused, but they still relay,
and their silences still count. The report names them in its last section, before any outlook.

A chosen tower starts as soon as it's ready and the network can spare it, and full trials don't hold
back for short ones. **It still waits if a village would be at risk,** as when that village's other
tower is out, and a short trial still runs alone. One that never starts is listed under Skipped. In the
outlook, the other towers are "not measured", as nothing is remembered from earlier runs.

## The monsoon outlook
A monsoon's file has the forecast's form, with any dates.

    {"first_day": "2027-07-01", "sun_percent": [60, 0, 70]}

If you give one, the report ends with an outlook, even after Ctrl-C. Asking for it changes no trial.

    $ ../../tmp/main map.json forecast.json --conditions conditions.json --monsoon monsoon.json --quiet
    Battery endurance, weakest first
    #  Tower   Hours      Range  Of rating  Trial  Started                    Measured
    1  Ramche   21.9  21.2-22.6        46%  full   2027-05-11 12:55   2h30m to 25.28 V
    2  Khopra   28.0  25.4-31.2        54%  short  2027-05-10 08:55   1h00m to 25.50 V
    3  Mohare   47.8  47.5-48.2       100%  full   2027-05-10 10:05  23h45m to 24.21 V

    Shortened
      Ramche: Ended early, with 2h30m measured: the battery needed the rest of its charge to last until the sun returned.
      Khopra: Short trial only, as there's no other route to Paudwar.

    Stopped answering, so check these
      Ramche: No answer for 0h30m in all, first at 2027-05-10 02:00.

    Monsoon outlook, 2027-07-01 to 2027-07-03

    Towers that may go dark
      Ramche: 15-17 hours, from 2027-07-02 14:00 at the earliest.
      Khopra: 7-13 hours, from 2027-07-02 18:00 at the earliest.

    Villages that may be cut off
      Paudwar: 7-13 hours, from 2027-07-02 18:00 at the earliest. At most 0 after replacement.

    Batteries to replace
      Khopra: 54% of its rating. Needed by Paudwar.

The two counts are the total hours at best and at worst. The outlook makes these assumptions:
- Every battery is full at the monsoon's first midnight, and wears no further.
- Each hour, a battery gains its panel's output, reckoned as for the trials, less the map's load. The
  tower is dark for an hour that ends with its battery empty, and comes back as soon as one doesn't.
- At worst, a battery holds the low end of its printed Range and gets 80% of the sunshine. At best, it
  holds the high end and gets all of it. **A duller monsoon than that can be worse than the outlook.**
- A tower that isn't ranked is "not measured". It's always dark at worst, and never at best.
- A village is cut off for an hour in which it has no route that avoids the dark towers. Nothing else
  fails, such as a link or an uplink.
- A new battery holds exactly its rating.

A battery's printed Range is taken as percentages of its rating, with the low end rounded down and the
high end up. If both are under 80, the battery is worn. If only the low one is, it "may be worn".
**A sound battery can be listed as "may be worn",** even a new one, since a short trial leaves a wide
Range.

Replacement is judged at worst. The candidates are the worn batteries, then those that may be worn,
each in the ranking's order, and then those not measured. From the last to the first, each is struck off
if leaving it as it is would cost no village an hour, as Ramche's is above. So those that remain do as
well as replacing them all, and each is needed, though a different choice might be shorter. A village
can have hours left after replacement, since a new battery can run out too, and one whose Range starts
at 80% or more is never listed.

## Limits
- **With less than 80% of the forecast sunshine, a tested battery can still sink below its floor or
  go dark, and this can cut off a village.** Trials don't react to a wrong forecast, since by the time
  a storm shows, the charge is already spent. A tower that goes dark for three checks is listed under
  "Stopped answering".
- Every tower is taken to have a 24 V bank, whose voltage falls evenly from 25.60 V when it's full to
  22.80 V, where the tower goes dark. The floors and the estimates are right only for such a bank.

## What's proved
`stet prove` checks these rules for any map, as it was read. They limit what a trial may do, and don't
say that one ever starts.

### The network
- While a full trial is under way or recharging, or more than one tower is out, every village has a
  route that avoids all the towers that are out. That route may pass through a silent or dark tower.
- A tower with no alternative route gets only the short trial, with no other tower out, and none of
  its orders lasts past that trial's hour.
- The search for villages that would be cut off misses no route, and invents none.

### Orders and missed checks
- A pause order goes only to a tower that's out, and is dated at the current check. The tower stays
  out until it reads full and all its orders have expired. Each order's 15-minute limit is checked
  whenever one is made.
- With `--only`, no pause order goes to a tower that you didn't name.
- A tower's count of missed checks starts at 0, goes up by one at each check that has no reading from
  it, and isn't changed by an interruption.

### The batteries
- A trial starts only when its tower reads at least 25.60 V, and has answered after an hour of
  darkness. The fall is measured from that reading, and only by readings from a pause that was recorded
  as acknowledged.
- Even if contact is lost, the battery stays at or above its floor until its pause order expires.
- If its panel then gives at least 80% of what's forecast, the battery is back at its starting charge
  before the forecast ends, and the tower doesn't go dark meanwhile. If the trial got past its first
  order, the battery also stays at or above its floor for all that time.
- The real endurance lies in the estimate's range.

These proofs about batteries rest on three assumptions:
- The voltage falls evenly, the meter is within 5 mV, and the map's load and panel and the program's
  table of a clear day's sun are right.
- Charging has stayed paused since the trial began. If it hadn't, the battery would look better than
  it is, and both the floor and the range could be wrong.
- For a trial's first order, the battery lasts over an hour.

### The outlook
These proofs rest on the assumptions that the outlook's section lists.
- If a battery lies in its printed Range, and its panel gets 80% to 100% of the sunshine in each hour,
  its tower's dark hours lie between the best and the worst. If that's so for every tower, the same
  goes for the hours in which each village is cut off.
- Given each tower's dark hours with its old battery and with a new one, replacing the listed batteries
  serves each village just as well as replacing all the candidates. Each one is needed, and "Needed by"
  has exactly the villages that would lose another hour without it. Every outlook checks that a new
  battery is never dark in an hour when the old one isn't.
- If a battery lies in its printed Range and is judged worn, it really is under 80% of its rating. If
  it may be worn, it lies between the two percentages. Every battery that really is under 80%, or
  wasn't measured, is a candidate.

## What's only tested
Everything else is only tested, by `stet test --scripts`. These are the parts that matter most.
- **Which trials start.** Tests cover the allowance for silent and dark towers, the quicker search that
  says which towers have to wait, the order of trials, and holding back. They also show that trials do
  start, and that a tower named by `--only` starts as soon as it can be spared.
- **How a trial goes.** Tests show that it goes on as long as it may, that a recharge is allowed three
  days, that the record of acknowledged pauses is right, and that readings and orders go to and from
  the right towers.
- **The first order.** Tests show that an answer at night means that the battery lasts an hour, and that
  it keeps its floor while it recharges after just that one order. The latter relies on the panel still
  carrying the load, as it does in the simulator, where a day is equally cloudy throughout.
- **The outlook.** Tests cover its use of the ranking's figures, the dark hours that replacement starts
  from, the line between "worn" and "may be worn", and the order of striking off. They show that no
  other battery is a candidate, that the counts are no wider than the rules make them, and that nothing
  above the outlook changes.
- **What's read and printed.** Tests cover the files, the options, Ctrl-C, the simulator, and all of the
  report and the outlook's text. That includes how an estimate is printed, and that three missed checks
  get a tower its line under "Stopped answering".

The tests follow whole runs minute by minute against a separate model of the rules. They use generated
maps, weather, equipment and choices of towers, lost or late radio calls, and batteries that last as
little as a minute. Given at least 80% of the forecast sun, they watch each battery's floor until it's
full again. Silences are tried for every set of towers on generated rings of six, and with generated
starting times. "Stopped answering" is compared with the simulated towers, the batteries to replace
with their real health, and the outlook with a slow model and with the simulator.

The tests of the whole command are in src/end_to_end/, with a file for each subject. One of them runs
the examples on this page.

## How long a run takes
These times are for a 30-day forecast, and grow with its length if towers are left waiting.

| Towers | Most are tested | Most wait to the end, as with a lost tower or one long ring |
|-|-|-|
| 500 | under 1 s | 1 to 2 s |
| 1,000 | 1 to 2 s | about 3 s |
| 3,000 | 4 to 9 s | about 10 s |

The slowest case that was found takes about 7 s for 1,000 towers. It's a broken ring, while one trial
lasts for weeks. The outlook for a 120-day monsoon adds under a second for 500 towers, and about 10 s
for 3,000. test/large.py checks a run of 500 towers, and test/waiting.py times five ways of keeping
1,000 waiting.
