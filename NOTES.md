# Notes

## Open questions
SPEC.md is a short brief, so these were decided without the owner.

- **What is a current journey time?** The road ahead of a driver who leaves now hasn't been measured
  yet. So it's a *snapshot*, the sum of each segment's current reading, and not a forecast. While a
  rush hour clears, a snapshot is longer than the real drive, so a delay also has to be unusual
  beside the snapshots of similar days. While a rush hour builds, a snapshot is shorter than the real
  drive, so a small delay may be listed late.
- **Which days are similar?** There are three kinds: working days, Saturdays, and Sundays together
  with holidays. A Friday is compared with every working day, and not only with Fridays.
- **What does a known incident do?** It keeps the past journeys that met it out of the normal range,
  and is named beside a delay. It never hides one. So roadworks that should become the new normal
  shouldn't be entered as an incident.

## Rules that must always hold
1. A journey's seconds equal the sum of its segments' seconds, and a past journey meets each segment
   as it was when the driver got there.
2. Holidays never shape the normal range for working days.
3. Stale readings never pass as current.
4. One jam shared by several commutes takes only one place on the list.
5. A jam that happens every day is never on the list.
6. An unusual delay is never lost, and a commute that can't be judged is never passed off as clear.
7. Only feeders upload readings, and only producers define the roads, holidays and incidents. The
   admin may do either.
