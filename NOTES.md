# Notes

## Open questions
SPEC.md is a short brief, so these were decided without the owner.

- **What is a current journey time?** The road ahead of a driver who leaves now hasn't been measured
  yet. So it's a *snapshot*, the sum of each segment's current reading, and not a forecast. While a
  rush hour clears, a snapshot is longer than the real drive, so a delay also has to be unusual
  beside the snapshots of similar days. While a rush hour builds, a snapshot is shorter than the real
  drive, so a delay that the coming rush would swamp is listed late or not at all.
- **Which days are similar?** There are three kinds: working days, Saturdays, and Sundays together
  with holidays. A Friday is compared with every working day, and not only with Fridays.
- **What does a known incident do?** It keeps the past journeys that met it out of the normal range,
  and is named beside a delay. It never hides one. So roadworks that should become the new normal
  shouldn't be entered as an incident.

## Rules that must always hold
1. A journey's seconds equal the sum of its segments' seconds, and a past journey meets each segment
   as it was when the driver got there.
2. Holidays never shape the normal range for working days.
3. Stale readings never pass as current.
4. One jam shared by several commutes takes only one place on the list.
5. A jam that happens every day is never on the list.
6. An unusual delay is never lost, and a commute that can't be judged is never passed off as clear.
7. Only feeders upload readings, and only producers define the roads, holidays and incidents. The
   admin may do either.

## Other rules
- A batch of readings is saved whole or not at all. A reading is 1 to 86,400 seconds, and may be dated
  at most a minute ahead of the server's clock. It isn't used until its time comes.
- A later reading for the same segment and moment replaces the earlier one, whichever feeder sent it.
- Readings and segments are never deleted.
- There are at most 200 commutes. Each has 1 to 50 segments, and none twice. Segments' names are
  unique, and so are commutes'.
- Nothing that's learned is stored. A changed route, reading, holiday or incident counts at once, for
  past days too.
- An incident with no end is still going on, so every day since its start is left out of the range.
  If too few days remain, its commutes are listed as unjudged.
- Near midnight, a working day's journey that ran into a holiday, or used a holiday's reading, is left
  out of the range.
- When the clocks change, a day that skipped the departure's time is left out, and one that had it
  twice uses the first.
- A past journey that has a gap or isn't over gets 409, and so does a range with too few days.
- A segment is only known to be jammed if it's on a commute that can be judged.
- A commute that crosses two jams is listed under the one that has its most responsible segment.
- Of two equal delays, the older commute comes first. Of two equally responsible segments, the first
  on the route is named.
