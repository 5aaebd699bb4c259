# Battery trials

Finds out how long each relay tower can run on its battery. It pauses charging at simulated towers,
follows the falling voltage, and ranks the batteries. Several towers are tested at once only when
every village would survive their failure. Given the monsoon's sunshine, it also says which villages
may be cut off, and which batteries to replace.

    stet build
    tmp/main examples/map.json examples/forecast.json --conditions examples/conditions.json

Events are logged to standard error, unless you pass `--quiet`. The report follows, in part:

    Battery endurance, weakest first
     #  Tower      Hours      Range  Of rating  Trial  Started                    Measured
     1  Panchase    16.7  16.4-17.0        38%  full   2027-05-15 10:40   4h10m to 24.90 V
     2  Khopra      28.0  25.4-31.2        54%  short  2027-05-10 08:50   1h00m to 25.50 V

    Shortened
      Poon Hill: Ended early, with 3h35m measured: contact was lost.
      Khopra: Short trial only, as there's no other route to Paudwar.

    Stopped answering, so check these
      Panchase: No answer for 4h35m in all, first at 2027-05-15 02:30.
      Poon Hill: No answer for 3h00m in all, first at 2027-05-11 14:00. For 3h00m of that, it was being tested or recharged.

That last section has every tower that missed three checks or more in all, in the map's order. Each
counts as five minutes. Such a tower may have gone dark, or just lost its radio. Its line also says if
it was still silent at the run's last check.

The simulation runs as fast as it can. To watch it at an hour a second, add `--speed 3600`. The exit
code is 0 with a report, 2 for bad input, and 3 if the report couldn't be written.

Ctrl-C tells every paused tower to charge again, and prints the report so far. The program then ends
by the signal, which a shell shows as 130. **A log that nobody reads can cost that report:** if the log
goes to a pipe that has filled, as to a pager left on its first page, the program ends 10 s after Ctrl-C
without one. Use `--quiet`, or send the log to a file.

## The files
All four are JSON, and examples/ has one of each.
- **The map** has the `towers`, the `links` between them, and the towers that serve each of the
  `villages`. A tower with `"uplink": true` reaches the internet by itself. `battery_wh` is the
  battery's rating, and `panel_watts` is the panel's output at noon on a clear day.
- **The forecast** gives each day's sunshine, as a percentage of a clear day's. The trials have to
  fit into these days.
- **The conditions** are optional, and only the simulator sees them: each battery's real
  `health_percent`, radio `silences`, and the `sun_percent` that really comes.
- **The monsoon** is optional too. It has the forecast's form, with any dates.

## How a trial goes
Every five minutes, all the towers are called at once. A trial starts when the battery is full
(25.60 V), the network can spare the tower, and that day's sun would make up for an hour's pause.

A pause order expires after at most 15 minutes. It's renewed only if, at the worst rate that the
readings allow, the battery would stay at or above its floor until the new expiry, and from then
until it's full again, through any nights and dull days. That's judged on 80% of the forecast
sunshine, which also has to refill it within three days. So most full trials end on their first
afternoon, well above the floor, and are listed under Shortened.

The first order is sent before there's any rate to go by, and is safe for a battery that lasts an
hour. So a tower isn't paused until it has answered after an hour of darkness: between 19:00 and
06:00, or from 01:00 on the first night. A weaker battery is skipped, and the report says so.

A full trial has a floor of 24.20 V. A tower with no alternative route gets the short trial, which is
at most an hour, has a floor of 24.80 V, and runs alone. Either way the tower counts as out until it
reads full again. Full trials hold back for a while to let the short ones go first, but only for a
tower that still has enough sun forecast to start.

Endurance is the time from full to 22.80 V at the measured rate, and its range allows for the meter's
10 mV steps. NOTES.md has the finer rules.

## Testing only some towers
To test just the towers that a run skipped, or one with a new battery, name each with `--only`:

    tmp/main examples/map.json examples/forecast.json --only Ramche --only "Poon Hill"

A name that isn't exactly as in the map is refused before any trial, with exit code 2. The order of
the names doesn't matter, and nor do repeats. The other towers are never paused, but they still relay,
and their silences still count. The report names them in its last section, before any outlook:

    Not chosen for this run
      Sarangkot, Beni, Dhampus, Panchase, Mohare, Tadapani, Khopra, Chhomrong.

A chosen tower starts as soon as it's ready and the network can spare it, and full trials don't hold
back for short ones. **It still waits if a village would be at risk,** as when that village's other
tower is out, and a short trial still runs alone. One that never starts is listed under Skipped, with
its reason. The run ends when the chosen towers are all tested and recharged, or the forecast does.
In the outlook, the others are "not measured", as nothing is remembered from earlier runs.

## The monsoon outlook
Add `--monsoon examples/monsoon.json` to the command above, and the report ends with an outlook, also
after Ctrl-C. It changes no trial. In part:

    Monsoon outlook, 2027-07-01 to 2027-07-07

    Towers that may go dark
      Ramche: 24-61 hours, from 2027-07-03 23:00 at the earliest.
      Panchase: 13-26 hours, from 2027-07-03 02:00 at the earliest.
      Khopra: 2-19 hours, from 2027-07-03 22:00 at the earliest.

    Villages that may be cut off
      Paudwar: 2-19 hours, from 2027-07-03 22:00 at the earliest. At most 0 after replacement.
      Sinuwa: 0-14 hours, from 2027-07-04 03:00 at the earliest. At most 4 after replacement.

    Batteries to replace
      Panchase: 38% of its rating. Needed by Nangi, Paudwar.
      Khopra: 54% of its rating. Needed by Paudwar.
      Chhomrong: may be worn, at 77-100% of its rating. Needed by Sinuwa.

The two counts are the total hours at best and at worst. The outlook assumes that:
- Every battery is full at the monsoon's first midnight, and wears no further.
- Each hour, a battery gains its panel's output, reckoned as for the trials, less the map's load. The
  tower is dark for an hour that ends with its battery empty, and comes back as soon as one doesn't.
- At worst, a battery holds the low end of its printed Range and gets 80% of the sunshine. At best, it
  holds the high end and gets all of it. **A duller monsoon than that can be worse than the outlook.**
- A tower that isn't ranked is "not measured": always dark at worst, and never at best.
- A village is cut off for an hour in which it has no route that avoids the dark towers. Nothing else
  fails, such as a link or an uplink.
- A new battery holds exactly its rating.

A battery's printed Range is taken as percentages of its rating, with the low end rounded down and the
high end up. If both are under 80, the battery is worn. If only the low one is, it "may be worn".
**A sound battery can be listed as "may be worn",** even a new one, since a short trial leaves a wide
Range.

Replacement is judged at worst. The list starts with the worn batteries, then those that may be worn,
each in the ranking's order, and then those not measured. From its end to its start, each is struck off
if leaving it as it is would cost no village an hour. So those that remain do as well as replacing them
all, and each is needed, though a different choice might be shorter. A village can have hours left
after replacement, as Sinuwa does: a new battery can run out too, and one whose Range starts at 80% or
more is never listed.

## Limits
- **With less than 80% of the forecast sunshine, a tested battery can still sink below its floor or
  go dark, and this can cut off a village.** Trials don't react to a wrong forecast, since by the time
  a storm shows, the charge is already spent. A tower that goes dark for three checks is listed under
  "Stopped answering".
- Every tower is taken to have a 24 V bank, whose voltage falls evenly from 25.60 V when it's full to
  22.80 V, where the tower goes dark. The floors and the estimates are right only for such a bank.

## What's proved, and what isn't
A tower is "out" while it's being tested or recharged.

Proved about the network, for any map as it was read:
- While a full trial is under way or recharging, or more than one tower is out, every village has a
  route that avoids all the towers that are out. That route may pass through a tower that's silent
  or dark. Allowing for such towers is only tested, and so is the quicker search that says which
  towers have to wait.
- A tower with no alternative route gets only the short trial, with no other tower out, and none of
  its orders lasts past that trial's hour.
- The search for villages that would be cut off misses no route, and invents none.
- A pause order goes only to a tower that's out, and is dated at the current check. The tower stays
  out until it reads full and all its orders have expired.
- With `--only`, no pause order goes to a tower that you didn't name.

Checked whenever an order is made: it expires within 15 minutes.

Proved about silences: a tower's count of missed checks starts at 0, goes up by one at each check that
has no reading from it, and isn't changed by an interruption. That a count of three or more gets it
into the report, and what its line says, is only tested.

Proved about the batteries:
- A trial starts only when its tower reads at least 25.60 V, and has answered after an hour of
  darkness. The fall is measured from that reading.
- Even if contact is lost, the battery stays at or above its floor, 24.20 V or 24.80 V, until its
  pause order expires.
- If its panel then gives at least 80% of what's forecast, the battery is back at its starting charge
  before the forecast ends, and the tower doesn't go dark meanwhile. If the trial got past its first
  order, the battery also stays at or above its floor for all that time.
- The real endurance lies in the estimate's range.

Where those proofs stop:
- They assume that the voltage falls evenly, that the meter is within 5 mV, and that the map's load
  and panel and the program's table of a clear day's sun are right.
- They assume that charging has stayed paused since the trial began. If it hadn't, the battery would
  look better than it is, and both the floor and the range could be wrong. A trial is proved to use
  only readings from a pause that was recorded as acknowledged. That this record is right, and that
  readings and orders go to and from the right towers, is only tested.
- For a trial's first order, they assume that the battery lasts over an hour. That an answer at night
  shows this is only tested. So is the floor while a battery recharges after just that one order. It
  relies on the panel still carrying the load, as it does in the simulator, where a day is equally
  cloudy throughout.
- They say that no order is unsafe. That trials do start, and go on as long as they may, is only
  tested. That includes each tower named by `--only` starting as soon as it can be spared.

Proved about the outlook, on the assumptions that its section lists:
- If a battery lies in its printed range, and its panel gets 80% to 100% of the sunshine in each hour,
  its tower's dark hours lie between the best and the worst. If that's so for every tower, the same
  goes for the hours in which each village is cut off.
- Replacing the listed batteries serves each village just as well as replacing all the candidates.
  Each one is needed, and "Needed by" has exactly the villages that would lose another hour without
  it. Each tower's dark hours that this choice starts from, with its old battery and with a new one,
  are only tested.
- If a battery lies in its printed range and is judged worn, it really is under 80% of its rating. If
  it may be worn, it lies between the two percentages. Every battery that really is under 80%, or
  wasn't measured, is a candidate. That no other is, unless it may be worn, is only tested, and so is
  the line between "worn" and "may be worn".

Only tested about the outlook: that it uses the ranking's figures, that the counts are no wider than
the rules make them, the order of striking off, the printing, and that nothing above it changes.
Generated networks are checked against a slow model, and against the simulator. Every outlook also
checks that a new battery is never dark in an hour when the old one isn't.

Also only tested: the three days allowed for a recharge, the order of trials and the holding back for
short ones, Ctrl-C, reading the files and options, the simulator, and the report, including how it
prints an estimate.

The tests check whole runs minute by minute against a separate model of the rules. They use generated
maps, weather, equipment and choices of towers, lost or late radio calls, and batteries that last as
little as a minute. Given at least 80% of the forecast sun, they check each battery's floor until
it's full again. Silences are tried for every set of towers on generated rings of six, and with
generated starting times. Generated runs also check "Stopped answering" against the simulated towers,
and the batteries to replace against their real health.

## How long a run takes
These are for a 30-day forecast, and grow with its length if towers are left waiting.

| Towers | Most are tested | Most wait to the end, as with a lost tower or one long ring |
|-|-|-|
| 500 | under 1 s | 1 to 2 s |
| 1,000 | 1 to 2 s | about 3 s |
| 3,000 | 4 to 9 s | about 10 s |

The slowest case that was found takes about 7 s for 1,000 towers: a broken ring, while one trial lasts
for weeks. The outlook for a 120-day monsoon adds under a second for 500 towers, and about 10 s for
3,000. One script checks a run of 500 towers, and another times five ways of keeping 1,000 waiting.
