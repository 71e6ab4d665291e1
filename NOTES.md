# Notes

## Open questions
- Should a past day be left out if none of its readings is near the age of today's? The nearest is used
  however far off it is, so after a feeder changes its timetable, a clearing daily jam can be listed
  despite rule 5.
- In a holiday's first 15 minutes, the trend looks back to a working day. If that time has too few days,
  the holiday's range stands in, as below. Should rule 2 make that trend `unknown` instead?

## Rules that must always hold
1. A journey's seconds equal the sum of its segments' seconds, and a past journey meets each segment
   as it was when the driver got there.
2. Holidays never shape the normal range for working days.
3. Stale readings never pass as current. A segment is *silent* while it has no current reading, is
   closed, or has a latest reading that was taken during a closure. What its readings say, today or on
   past days, changes nothing in `/now` or `/delays`. Nor does what any reading taken during a closure
   says.
4. One jam shared by several commutes takes only one place on the list, even where it runs through a
   bottleneck that's often slow or a segment that's silent, within the limits that README.md
   gives. Two queues that nothing joins keep a place each.
5. A jam that happens every day is never on the list, even when today's readings arrive late or past
   journeys can't be used. It's only blamed for a delay if nothing on that commute weighs 30 seconds.
6. An unusual delay is never lost. A commute that can't be judged, or has a silent segment, is never
   passed off as clear. Such commutes don't make the list much slower.
7. Only feeders upload readings, and only producers define the roads, holidays and incidents. The
   admin may do either.
8. No write is saved once its token has ended, even if its request began before.
9. A shown time, less its shown typical time, is its shown delay. Less the shown top of its range, it's
   its excess.
10. `ADMIN_TOKEN` is the only token that signs in as account 1.
11. Part of a commute's time is never shown as the whole.
12. Each closed segment is in exactly one closure, and a commute that drives it is never given a
    current time.
13. While five days of its own part of the week can be used, a range has no day from the other part.
    The two parts are working Fridays, and working Mondays to Thursdays.
14. Splitting the week costs no commute its verdict. One that could be judged on the whole working week,
    whole or in part, is judged.

## Other rules
- A current time is a snapshot, and not a forecast. So a delay that the coming rush hour would swamp
  is listed late or not at all.
- Only the weekday says which part of the week a working day is in. A Thursday before a holiday isn't
  compared with Fridays.
- A journey that leaves late on a Thursday is a Thursday's, even if it runs into Friday. A snapshot just
  after that midnight is a Friday's, even if its readings were taken before.
- A known incident is named beside a delay, and never hides one unless it closes a segment of that
  commute. It keeps the journeys that met it, and the snapshots with a reading taken during it, out of
  their ranges. So roadworks that should become the new normal shouldn't be entered as an incident.
- `"closed": null` gets 400. Replacing an incident with no `closed` reopens its segment.
- A segment is closed from the moment that its incident starts, and open at the moment that it ends.
- A batch of readings is saved whole or not at all. A reading is 1 to 86,400 seconds, and may be dated
  at most a minute ahead of the server's clock. It isn't used until its time comes.
- A later reading for the same segment and moment replaces the earlier one, whichever feeder sent it.
- A reading's or an incident's time has to be in the years 0 to 9999, in UTC.
- Readings and segments are never deleted.
- There are at most 200 commutes. Each has 1 to 50 segments, and none twice. Segments' names are
  unique, and so are commutes'.
- A name or an incident's description that's all whitespace gets 400. That counts Unicode's spaces, and
  its zero-width ones. Any other is kept exactly as sent, and a blank one that's already stored can be read.
- A server makes four lists at once, and at most three for one account. The rest wait their turn, and
  get 504 if they aren't done within a minute. `SQL_POOL`, if it's set, has to leave room beside those.
- Nothing that's learned is stored. A changed route, reading, holiday or incident counts at once, for
  past days too.
- An incident with no end is still going on, so every day since its start is left out of the range.
  If too few days remain, its commutes are listed as unjudged.
- Near midnight, a working day's journey that entered a segment on a holiday, or used a holiday's
  reading, is left out of the range. Its snapshot only is if that has a holiday's reading too.
- The same time on a past day is taken to the millisecond, and anything finer is dropped. So is the
  moment from which the age of today's reading is counted.
- If the past reading that's nearest in age was taken during an incident, or for a working day on a
  holiday, that day's snapshot is left out. No other reading stands in.
- When the clocks change, a day that skipped the departure's time is left out, and one that had it
  twice uses the first.
- A past journey that has a gap or isn't over gets 409.
- A segment that's jammed on one commute joins jams on all, even if another's days would call it usual.
  So does a silent or closed one that's in a slow stretch on one commute.
- A commute that's `usual_where_measured` has been judged, though it's in `unjudged`. So its segments
  join jams by its measured part's days, and not by the days that each would have alone.
- For the trend, what was jammed or slow 15 minutes ago is worked out from that snapshot alone, against
  the ranges and medians for that time of day. If it has too few days, the present time's stand in.
- A commute that crosses two jams is listed under the one that has its most responsible segment. The
  other only counts in its trend if what was jammed on that commute 15 minutes ago joins them.
- Of two equal delays, the older commute comes first. Of two segments that tie on weight and are
  equally far above their ranges, the one further above its median is responsible, and if they tie there
  too, the first on the route.
