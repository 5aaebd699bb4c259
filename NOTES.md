# Notes

## Open questions
- **May a tower with no alternative route be tested beside others?** SPEC.md allows several at once
  only when every village would survive their failure, and none would survive this one's. So its
  short trial, and the recharge after it, run with no other tower out. That's safe but slow: a
  network of many such towers needs a long forecast.
- **What are the real voltages and times?** SPEC.md gives none. Every tower is taken to have a 24 V
  bank whose voltage falls evenly from 25.60 V (full) to 22.80 V (the tower goes dark), and to last
  at least an hour. The cooperative should check these, the floors, and the short trial's one hour.

## Rules that must always hold
1. A full trial starts only if every village stays connected without all the towers that are being
   tested or recharged, including that one.
2. A tower with no alternative route gets only the short trial, while no other tower is out.
3. Every pause order carries its own expiry, so a tower that loses contact starts charging again
   within 15 minutes.
4. No trial takes a battery below its safe floor, even if contact is lost at the worst moment.
5. If the sun shines as forecast, no trial makes a tower go dark.
6. A tower counts as out until it has been seen full again, with no pause order still in force.
7. The report accounts for every tower: its estimate is honest about its error, and a trial that was
   shortened or skipped has a reason.
