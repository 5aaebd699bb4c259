# Battery trials

Finds out how long each relay tower can run on its battery. It pauses charging at simulated towers,
follows the falling voltage, and ranks the batteries. Several towers are tested at once only when
every village would survive their failure. Given the monsoon's sunshine, it also says which villages
may be cut off, and which batteries to replace.

    stet build
    tmp/main examples/map.json examples/forecast.json --conditions examples/conditions.json

Events are logged to standard error, unless you pass `--quiet`. The report follows, in part:

    Battery endurance, weakest first
     #  Tower      Hours      Range  Of rating  Trial  Started                    Measured
     1  Panchase    16.7  16.4-17.0        38%  full   2027-05-15 10:40   4h10m to 24.90 V
     2  Khopra      28.0  25.4-31.2        54%  short  2027-05-10 08:50   1h00m to 25.50 V

    Shortened
      Poon Hill: Ended early, with 3h35m measured: contact was lost.
      Khopra: Short trial only, as there's no other route to Paudwar.

The simulation runs as fast as it can. To watch it at an hour a second, add `--speed 3600`. Ctrl-C
tells every paused tower to charge again, and prints the report so far. The exit code is 0 with a
report, 2 for bad input, and 3 if the report couldn't be written.

## The files
All four are JSON, and examples/ has one of each.
- **The map** has the `towers`, the `links` between them, and the towers that serve each of the
  `villages`. A tower with `"uplink": true` reaches the internet by itself. `battery_wh` is the
  battery's rating, and `panel_watts` is the panel's output at noon on a clear day.
- **The forecast** gives each day's sunshine, as a percentage of a clear day's. The trials have to
  fit into these days.
- **The conditions** are optional, and only the simulator sees them: each battery's real
  `health_percent`, radio `silences`, and the `sun_percent` that really comes.
- **The monsoon** is optional too. It has the forecast's form, with any dates.

## How a trial goes
Every five minutes, all the towers are called at once. A trial starts when the battery is full
(25.60 V), the network can spare the tower, and that day's sun would make up for an hour's pause.

A pause order expires after at most 15 minutes. It's renewed only if, at the worst rate that the
readings allow, the battery would stay at or above its floor until the new expiry, and from then
until it's full again, through any nights and dull days. That's judged on 80% of the forecast
sunshine, which also has to refill it within three days. So most full trials end on their first
afternoon, well above the floor, and are listed under Shortened.

The first order is sent before there's any rate to go by, and is safe for a battery that lasts an
hour. So a tower isn't paused until it has answered after an hour of darkness: between 19:00 and
06:00, or from 01:00 on the first night. A weaker battery is skipped, and the report says so.

A full trial has a floor of 24.20 V. A tower with no alternative route gets the short trial, which is
at most an hour, has a floor of 24.80 V, and runs alone. Either way the tower counts as out until it
reads full again. Endurance is the time from full to 22.80 V at the measured rate, and its range
allows for the meter's 10 mV steps. NOTES.md has the finer rules.

## Testing only some towers
To test just the towers that a run skipped, or one with a new battery, name each with `--only`:

    tmp/main examples/map.json examples/forecast.json --only Ramche --only "Poon Hill"

A name that isn't exactly as in the map is refused before any trial, with exit code 2. The order of
the names doesn't matter, and nor do repeats. The other towers are never paused, but they still relay,
and their silences still count. The report names them in its last section, before any outlook:

    Not chosen for this run
      Sarangkot, Beni, Dhampus, Panchase, Mohare, Tadapani, Khopra, Chhomrong.

A chosen tower starts as soon as it's ready and the network can spare it, and full trials don't hold
back for short ones. **It still waits if a village would be at risk,** as when that village's other
tower is out, and a short trial still runs alone. One that never starts is listed under Skipped, with
its reason. The run ends when the chosen towers are all tested and recharged, or the forecast does.
In the outlook, the others are "not measured", as nothing is remembered from earlier runs.

## The monsoon outlook
Add `--monsoon examples/monsoon.json` to the command above, and the report ends with an outlook, also
after Ctrl-C. It changes no trial. In part:

    Monsoon outlook, 2027-07-01 to 2027-07-07

    Towers that may go dark
      Ramche: 24-61 hours, from 2027-07-03 23:00 at the earliest.
      Panchase: 13-26 hours, from 2027-07-03 02:00 at the earliest.
      Khopra: 2-19 hours, from 2027-07-03 22:00 at the earliest.

    Villages that may be cut off
      Paudwar: 2-19 hours, from 2027-07-03 22:00 at the earliest. At most 0 after replacement.
      Sinuwa: 0-14 hours, from 2027-07-04 03:00 at the earliest. At most 14 after replacement.

    Batteries to replace
      Panchase: 38% of its rating. Needed by Nangi, Paudwar.
      Khopra: 54% of its rating. Needed by Paudwar.

The two counts are the total hours at best and at worst. The outlook assumes that:
- Every battery is full at the monsoon's first midnight, and wears no further.
- Each hour, a battery gains its panel's output, reckoned as for the trials, less the map's load. The
  tower is dark for an hour that ends with its battery empty, and comes back as soon as one doesn't.
- At worst, a battery holds the low end of its printed Range and gets 80% of the sunshine. At best, it
  holds the high end and gets all of it. **A duller monsoon than that can be worse than the outlook.**
- A tower that isn't ranked is "not measured": always dark at worst, and never at best.
- A village is cut off for an hour in which it has no route that avoids the dark towers. Nothing else
  fails, such as a link or an uplink.
- A new battery holds exactly its rating.

Replacement is judged at worst. The list starts with the batteries under 80% of their rating, in the
ranking's order, and then those not measured. From its end to its start, each is struck off if leaving
it as it is would cost no village an hour. So those that remain do as well as replacing them all, and
each is needed, though a different choice might be shorter. A sound battery is never listed, so a
village can have hours left after replacement, as Sinuwa does.

## Limits
- **With less than 80% of the forecast sunshine, a tested battery can still sink below its floor or
  go dark, and this can cut off a village.** Trials don't react to a wrong forecast, since by the time
  a storm shows, the charge is already spent.
- Every tower is taken to have a 24 V bank, whose voltage falls evenly from 25.60 V when it's full to
  22.80 V, where the tower goes dark. The floors and the estimates are right only for such a bank.

## What's proved, and what isn't
Proved about the network, for any map as it was read:
- While a full trial is under way or recharging, or more than one tower is out, every village has a
  route that avoids all the towers that are out. The route search misses no route, and invents none.
- A tower with no alternative route only ever has a short trial, with no other tower out, and none of
  its orders lasts past that trial's hour.
- A pause order goes only to a tower that's out, and is dated at the current check. The tower stays
  out until it reads full and all its orders have expired.

Proved about the batteries, for every pause order, even if contact is lost and it runs to its expiry:
- The battery stays at or above its floor, 24.20 V or 24.80 V, until the order expires.
- If from then on its own panel gives at least 80% of what's forecast, the battery is back at its
  starting charge before the forecast ends, and the tower doesn't go dark meanwhile. After a
  renewal, the battery also stays at or above its floor for all that time.

Also proved: a trial starts only once its own tower has answered after an hour of darkness. It starts
from that tower's reading of at least 25.60 V, and measures the fall from that reading. The real
endurance lies in the estimate's range. With `--only`, no tower is chosen unless it's named, and no
pause order goes to a tower that isn't chosen.

Where those proofs stop:
- They take the voltage to fall evenly, the meter to be within 5 mV, and the map's load and panel to
  be right. They share the planner's table of a clear day's sun. The battery's health can be
  anything, except as follows.
- A first order is proved safe only for a battery that would still be running after an hour's pause.
  That the answer at night shows this is only tested. So is the floor between that order's expiry
  and the recharge. It rests on the panel that has just filled the battery going on carrying the
  load, which holds in the simulator, where a day is equally cloudy throughout.
- They begin at the readings that a check is given, and end at the orders that are handed to the
  radio. That the calls reach the right towers, and that an order only counts as acknowledged when
  it was, is only tested. The estimate relies on that, as it needs an unbroken pause.
- They say that no order is unsafe. That trials do start, and go on as long as they may, is only
  tested. That includes each named tower being chosen, and starting as soon as it can be spared.

Proved about the outlook, for any map, monsoon and ranking:
- If a battery lies in its printed range, and its panel gets 80% to 100% of the sunshine in each hour,
  its tower is dark in all of the hours at best, and in none but the hours at worst. The same then
  goes for the hours in which each village is cut off. This shares the trials' reckoning of a panel's
  output, which is rounded down to a milliwatt.
- Given the candidates, and each tower's dark hours with its old battery and a new one, replacing
  those that are listed cuts each village off in just the same hours as replacing them all. Each is
  needed by some village, and "Needed by" has exactly the villages that would lose another hour.

Only tested about the outlook: that the counts are no wider than the rules make them, which batteries
are candidates, a new battery's dark hours, the order of striking off, the printing, and that nothing
above it changes. Generated networks are checked against a slow model, and against the simulator.

Checked whenever an order is made: it expires within 15 minutes. Checked for every outlook: a new
battery is never dark in an hour when the old one isn't.

Only tested: the three days allowed for a recharge, silent towers, the order of trials, Ctrl-C,
reading the files and options, the simulator, and the report, including how it prints an estimate.
Whole runs on generated maps, weather, equipment and choices of towers, and runs with lost or late
radio calls, are checked minute by minute against a separate model of the rules, with batteries that
last as little as a minute.
Given at least 80% of the forecast sun, that includes each battery's floor until it's full again.
Silences are tried for every set of towers on generated rings of six, and with generated starting
times. A script runs 500 towers, which takes about a second. 3,000 take about 40 s. The outlook for
a 120-day monsoon adds under a second for 500 towers, and about 10 s for 3,000.
