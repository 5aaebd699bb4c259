# Notes

## Open questions
None.

## Rules that must always hold
1. A full trial starts only if every village stays connected without all the towers that are being
   tested or recharged, including that one.
2. A tower with no alternative route gets only the short trial, and is tested and recharged while no
   other tower is out.
3. Every pause order carries its own expiry, so a tower that loses contact starts charging again
   within 15 minutes.
4. A tested battery stays at or above its trial's floor, even if contact is lost at the worst moment.
   While its charging is paused, that holds in any weather. If the sun shines as forecast, it holds
   until the battery is full again, so no trial makes a tower go dark. The floor is 24.20 V for a full
   trial, and 24.80 V for a short one.
5. A tower counts as out until it has been seen full again, with no pause order still in force.
6. The report accounts for every tower: its estimate is honest about its error, a trial that was
   shortened or skipped has a reason, and a tower that wasn't chosen is named as that, and not as
   skipped.
7. A tower that missed three checks in all is always reported as having stopped answering, chosen or
   not, and no other is.
8. If the monsoon brings 80% to 100% of the given sunshine, each tower's and village's real hours lie
   within the outlook's counts, and one that doesn't appear never goes dark or is cut off.
9. A battery that's called worn really is under 80% of its rating, and every one that really is gets
   considered for replacement. Replacing the listed batteries serves every village, at worst, as well
   as replacing all that are worn, may be worn or weren't measured, and none of them is needless.
10. Asking for the outlook changes no trial, and nothing above it in the report.
11. With `--only`, a tower that isn't chosen is never sent a pause order.

## Other rules
These are the ones that neither SPEC.md nor README.md gives.

### Input and the simulator
- A map is refused if it has no villages, a village with no route, or two names that differ only in
  case. Links go both ways, and villages don't relay. Any file is refused for an unknown field.
- If `--only` has several names that aren't in the map, the message gives the first.
- A run starts at midnight on the forecast's first day, with every simulated battery full. A clear day
  runs from 06:00 to 18:00.
- The simulated radio is separate from the network, so only a tower's own silence or empty battery
  puts it out of reach.

### Starting and ending trials
- Each chosen tower gets one trial in a run. One that's cut short isn't repeated, and a tower that's
  ready doesn't wait for better weather.
- Of the towers that are ready at a check, short trials go first, and otherwise it's the map's order.
- Holding back ends once no short trial has started for 24 hours, or half of the forecast has gone.
  Until then, a tower that awaits a short trial is waited for even if its sun comes after those limits.
  `--only` turns holding back off even if it names every tower.
- A tower that missed the latest check doesn't count as an alternative route when a trial starts.
  After 15 minutes of silence, full trials on the route that a village is left with are ended.
- While a village's routes are all silent, no full trial starts for the first 15 minutes. After that
  its silence is ignored, even for trials on those routes, though it may be just the radio. But rule 1
  still applies, so it holds up every trial while it has no route without the towers that are out. A
  village's only tower that's lost during its own trial thus stops all the others until it's seen full.

### The report
- A tower whose voltage fell by 10 mV or less isn't ranked. Ties keep the map's order.
- If several reasons would stop a renewal, the report gives the first of these: the short trial's
  hour is up, the floor would be passed during the order, the forecast wouldn't refill the battery,
  or the floor would be passed before it did.
- A skipped tower's reason comes from the last time that it was ready, or else from the last time
  that enough sun was forecast for it. The sun is blamed only if there never was enough.
- A tower that's still out when the run ends is listed as not seen full again.
- A check that Ctrl-C cancels is neither missed nor answered, so "still silent at the end" then goes
  by the check before it.

### The outlook
- A panel's output is rounded down to a milliwatt, and again after taking 80% of it.
- Batteries that weren't measured are candidates in the map's order, so its last is struck off first.
- Towers and villages are listed by their hours at worst, most first. Ties keep the map's order, and a
  tower that isn't measured counts as dark for the whole monsoon.
- A Ctrl-C that comes after the trials, while the outlook is being worked out, gives it 10 s to
  finish. The rest of the report has been printed by then.
