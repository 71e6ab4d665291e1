# Notes

README.md defines the words that are used here.

## Rules that must always hold
1. A journey's seconds equal the sum of its segments' seconds, and a past journey meets each segment
   as it was when the driver got there.
2. Holidays never shape the normal range for working days.
3. Stale readings never pass as current. What a silent segment's readings say, today or on past days,
   changes nothing in `/now` or `/delays`. Nor does what any reading taken during a closure says.
4. One jam shared by several commutes takes only one place on the list, even where it runs through a
   bottleneck that's often slow or a segment that's silent, within the limits that README.md gives. Two
   queues that nothing joins keep a place each.
5. A hold-up that happens every day is never on the list, even when today's readings arrive late or
   past journeys can't be used, within the limits that README.md gives. It's only blamed for a delay if
   nothing on that commute weighs 30 seconds.
6. An unusual delay is never lost. A commute that can't be judged, or has a silent segment, is never
   passed off as clear, and part of its time is never shown as the whole. Such commutes don't make the
   list much slower.
7. Each closed segment is in exactly one closure, and a commute that drives it is never given a
   current time.
8. A shown time, less its shown typical time, is its shown delay. Less the shown top of its range, it's
   its excess.
9. A working day's range keeps to its own part of the week while five of those days can be used.
   Otherwise it takes the whole working week, so splitting the week costs no commute its verdict.
10. Only feeders upload readings, and only producers define the roads, holidays and incidents. The
    admin may do either.
11. No write is saved once its token has ended, even if its request began before.
12. `ADMIN_TOKEN` is the only token that signs in as account 1.

## Other rules

**What's saved**
- A batch of readings is saved whole or not at all. A reading may be dated at most a minute ahead of the
  server's clock, and isn't used until its time comes.
- A later reading for the same segment and moment replaces the earlier one, whichever feeder sent it.
- A reading's or an incident's time has to be in the years 0 to 9999, in UTC.
- Readings and segments are never deleted.
- There are at most 200 commutes, and each has 1 to 50 segments.
- Segments' names are unique, and so are commutes'.
- A name or a description is blank if it only has whitespace, which includes Unicode's spaces and its
  zero-width ones. Any other is kept exactly as sent, and a blank one that's already stored can be read.
- `"closed": null` gets 400.
- Nothing that's learned is stored. A changed route, reading, holiday or incident counts at once, for
  past days too.

**Incidents**
- An incident is going on from the moment that it starts, and is over at the moment that it ends.
- An incident never hides a delay unless it closes a segment of that commute. But it keeps the journeys
  that met it, and the snapshots with a reading taken during it, out of their ranges. So roadworks that
  should become the new normal shouldn't be entered as an incident.
- An incident with no end is still going on, so every day since its start is left out of the range.
  If too few days remain, its commutes are listed as unjudged.

**Past days**
- A past journey that has a gap or isn't over gets 409.
- Near midnight, a working day's journey that entered a segment on a holiday, or used a holiday's
  reading, is left out of the range. Its snapshot only is if that has a holiday's reading too.
- If the past reading that's nearest in age was taken during an incident, or for a working day on a
  holiday, that day's snapshot is left out. No other reading stands in.
- The same time on a past day is taken to the millisecond, and anything finer is dropped. So is the
  moment from which the age of today's reading is counted.
- When the clocks change, a day that skipped the departure's time is left out, and one that had it
  twice uses the first.

**The list**
- A segment that's jammed on one commute joins jams on all, even if another's days would call it usual.
  So does a silent or closed one that's in a slow stretch on one commute.
- Of two segments that tie on weight and are equally far above their ranges, the one further above its
  median is blamed. If they tie there too, the first on the route is.
- A server makes four lists at once, and at most three for one account. The rest wait their turn, and
  get 504 if they aren't done within a minute. `SQL_POOL`, if it's set, has to leave room beside those.
