# Notes

## Open questions
- **May a tower with no alternative route be tested beside others?** SPEC.md allows several at once
  only when every village would survive their failure, and none would survive this one's. So its
  short trial, and the recharge after it, run with no other tower out. That's safe but slow: a
  network of many such towers needs a long forecast.
- **What are the real voltages and times?** SPEC.md gives none. Every tower is taken to have a 24 V
  bank whose voltage falls evenly from 25.60 V (full) to 22.80 V (the tower goes dark). The
  cooperative should check these, the floors, and the short trial's one hour.
- **Should a battery stay above its floor after the trial too?** SPEC.md only ends the trial there.
  One that ends at night leaves the battery sinking until sunrise, as far as the 23.40 V reserve.
  Keeping to the floor all night would be gentler, but would end more trials on their first day.
- **Should trials react when the forecast turns out wrong?** SPEC.md plans by expected sunshine, and
  nothing compares that with what comes. If a day that was forecast clear is sunless, a 43-hour
  battery that was on trial goes dark, where an untested one doesn't. Rule 1 still leaves each
  village another route. The alternative is to end trials when the other towers fail to refill.
- **Should a village that looks cut off still protect its towers?** Once all its routes have been
  silent for 15 minutes it holds up no trial, even on those routes, though it may be just the radio.
  Rule 1 still holds on the map. The alternative lets one dead tower stop every full trial.
- **Should a battery that lasts an hour or less be ranked?** It can't be paused safely, so it's
  skipped, and the report says to check it. Its fall on the first night could give it an estimate.

## Rules that must always hold
1. A full trial starts only if every village stays connected without all the towers that are being
   tested or recharged, including that one.
2. A tower with no alternative route gets only the short trial, while no other tower is out.
3. Every pause order carries its own expiry, so a tower that loses contact starts charging again
   within 15 minutes.
4. No battery is below its safe floor while its charging is paused, even if contact is lost at the
   worst moment.
5. If the sun shines as forecast, no trial makes a tower go dark.
6. A tower counts as out until it has been seen full again, with no pause order still in force.
7. The report accounts for every tower: its estimate is honest about its error, and a trial that was
   shortened or skipped has a reason.

## Other rules
- A run starts at midnight on the forecast's first day, with every simulated battery full. It ends
  when every tower has been tested and recharged, or when the forecast does.
- Each tower gets one trial in a run. One that's cut short isn't repeated, and a tower that's ready
  doesn't wait for better weather.
- Short trials go first. Full trials hold back for them until none has started for 24 hours, or half
  of the forecast has gone. Otherwise towers start in the map's order.
- A tower that missed the latest check doesn't count as an alternative route when a trial starts.
  After 15 minutes of silence, full trials on the route that a village is left with are ended.
- A village that's cut off by towers that have been silent for 15 minutes doesn't hold up any trial.
  Until they have, no full trial starts.
- A tower that never reads full again stays out for the rest of the run, and the report lists it.
- Plans count on 80% of the forecast sunshine. A clear day runs from 06:00 to 18:00.
- A tower whose voltage fell by 10 mV or less isn't ranked. Ties keep the map's order.
- A skipped tower's reason comes from the last time that it was ready, or else from the last time
  that enough sun was forecast for it. The sun is blamed only if there never was enough.
- A map is refused if it has no villages, a village with no route, or two names that differ only in
  case. Links go both ways, and villages don't relay. Any file is refused for an unknown field.
- The simulated radio is separate from the network, so only a tower's own silence or empty battery
  puts it out of reach.
