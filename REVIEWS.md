# Reviews

## 2027-01-08, at 637b76b

One bug. Everything here was seen on the running server, with Postgres.

### Bug: a daily jam is listed while a feeder's latest reading is on its way

**Input.** One commute drives one segment, which is read every five minutes. On every day for eight
weeks, and today too, it takes 900 seconds up to 09:05 and 600 from 09:10. The feeder uploads each
reading two minutes after taking it. At 09:11, so before today's 09:10 reading has arrived, ask for
`/delays`. (To repeat it at any hour, date the readings 1, 6, 11… minutes before the present time of
day, and hold back today's last.)

**The right answer** is an empty list. Today's traffic is the same as every other day's, and its 09:05
reading is current. SPEC.md says not to spend airtime on a jam that happens every day, and rule 5 in
NOTES.md says that one "is never on the list". No limit in README.md covers this, and nothing asks a
feeder to upload at once.

**The program** lists it, with `seconds` 900, a `normal` of 600, 600 and 600, and delay and excess 300.
`/now` says `unusual`. Once the reading arrives, the list is empty.

A gentle clearing does it too. Five segments that each fall by 30 seconds every five minutes, from 270
to 240 at the last reading, with a feeder one minute behind, were listed at 1,350 against 1,200.
The reverse hides a real delay. Where the daily jam grows from 600 to 900 at 09:10, a road that's 300
worse at every reading was `usual`, with delay 0, until its 09:10 reading came.

### For the owner to decide

These follow the written rules, but could hurt a reporter. Times are in seconds.

A real delay is missed:
- **A crash just before the rush is `usual`, with delay 0.** A is at 1,500 against its daily 600. B is
  at its usual 100, but is at 1,000 every day by the time that a driver gets there. Today's driver
  would take 2,500 against 1,600. NOTES.md has this rule, but README.md's limits don't.
- **The queue behind a closure isn't named** if all its commutes are closed (1,900 against 100).
- **An incident that nobody ends costs a commute its verdict.** After 29 days, its Friday range had
  fallen back. After 52, it was `too_little_history` at 5,000 against 100.
- One Friday at 3,000, seven weeks ago, made 2,000 `usual` against a typical 100. A new sensor's first
  reading took a delay of 1,800 off the list. You've accepted both of these.

Something misleading goes on air:
- **A reopened road is listed on a reading from its closure.** One of 86,400, taken a minute before
  it reopened, gave a delay of 86,300, with no incident named.
- **A growing delay is `easing`** as the daily jam beside it clears. A went from 400 to 700, against
  100. B went from its daily 1,500 to 400, against 300 for now. So the delay rose from 300 to 700.
- **An ordinary Friday is listed, with no sign that its range fell back.** Christmas Day, New Year's
  Day and three incidents left three Fridays, so the usual Friday's 700 had excess 600.
- **A segment that's within its range is blamed.** It was at 290, with a top of 300, while eight
  others were each 25 above their tops.
- A commute was listed on one segment that's usually 30 of its 3,030, while the other was silent.
- `/journey` gives an ordinary time, with no warning, for a day on which the road was closed.

The places don't match the queues:
- One queue took two places across four slow segments, and across a bottleneck at its daily 900.
- A shared queue that was 600 above its range went unnamed, since each commute had 700 of its own.
- Two queues shared a place across a silent segment.

### What else was tried, with no bug found

- A model written for this review, in 240 random cities with gaps, holidays, incidents, closures and
  new sensors. `/normal` agreed in all, and `/delays` in the 180 that were set in the present. They
  were in four time zones, on both sides of Thursday's midnight and across changes of the clock.
- A stranger and each role on reads and writes, a replaced token, and one idempotency key sent eight
  times at once and by other accounts.
- Odd names, the ends of the calendar, leap seconds, times under a microsecond apart, huge numbers
  and paging. None got a 500.
- Races for a name and for the 200th commute, and twelve feeders at once. A restart during uploads
  kept every batch that was acknowledged, and the same list.
- 200 commutes of 50 segments, with 7 million readings: a list took 6 to 7 seconds. Past incidents
  slow it. With 500 in eight weeks on 25 segments that every commute shares, it took 9. With 2,000 it
  took 18, and with 10,000 it got 504. That last is more than producers would enter.

### The proofs

These slips, planted in a copy, left their claims proved:
- Learning the range for 15 minutes ago with no holidays. **It passes `stet test` too.**
- Holding a measured part's segments against one another's past readings, by taking them in order of
  id. Tests catch it.
- Giving a closure's commutes the wrong id and name. Tests catch it.
- Showing a wrong `arrival` in `/journey`, and letting producers in as the admin. The tests weren't
  run on these two.
