# Reviews

Each describes the program as it was at its commit. Since then, both bugs below have been fixed, and so
have the reopened road's reading, the crash at the head of a queue, and the unchecked holidays in the
trend's range. The other findings stand, except that a 15-minute feed no longer costs a commute its history.

## 2027-01-08, at 637b76b

One bug. Everything here was seen on the running server, with Postgres.

### Bug: a daily jam is listed while a feeder's latest reading is on its way

**Input.** One commute drives one segment, which is read every five minutes. On every day for eight
weeks, and today too, it takes 900 seconds up to 09:05 and 600 from 09:10. The feeder uploads each
reading two minutes after taking it. At 09:11, so before today's 09:10 reading has arrived, ask for
`/delays`. (To repeat it at any hour, date the readings 1, 6, 11… minutes before the present time of
day, and hold back today's last.)

**The right answer** is an empty list. Today's traffic is the same as every other day's, and its 09:05
reading is current. SPEC.md says not to spend airtime on a jam that happens every day, and rule 5 in
NOTES.md says that one "is never on the list". No limit in README.md covers this, and nothing asks a
feeder to upload at once.

**The program** lists it, with `seconds` 900, a `normal` of 600, 600 and 600, and delay and excess 300.
`/now` says `unusual`. Once the reading arrives, the list is empty.

A gentle clearing does it too. Five segments that each fall by 30 seconds every five minutes, from 270
to 240 at the last reading, with a feeder one minute behind, were listed at 1,350 against 1,200.
The reverse hides a real delay. Where the daily jam grows from 600 to 900 at 09:10, a road that's 300
worse at every reading was `usual`, with delay 0, until its 09:10 reading came.

### For the owner to decide

These follow the written rules, but could hurt a reporter. Times are in seconds.

A real delay is missed:
- **A crash just before the rush is `usual`, with delay 0.** A is at 1,500 against its daily 600. B is
  at its usual 100, but is at 1,000 every day by the time that a driver gets there. Today's driver
  would take 2,500 against 1,600. NOTES.md has this rule, but README.md's limits don't.
- **The queue behind a closure isn't named** if all its commutes are closed (1,900 against 100).
- **An incident that nobody ends costs a commute its verdict.** After 29 days, its Friday range had
  fallen back. After 52, it was `too_little_history` at 5,000 against 100.
- One Friday at 3,000, seven weeks ago, made 2,000 `usual` against a typical 100. A new sensor's first
  reading took a delay of 1,800 off the list. You've accepted both of these.

Something misleading goes on air:
- **A reopened road is listed on a reading from its closure.** One of 86,400, taken a minute before
  it reopened, gave a delay of 86,300, with no incident named.
- **A growing delay is `easing`** as the daily jam beside it clears. A went from 400 to 700, against
  100. B went from its daily 1,500 to 400, against 300 for now. So the delay rose from 300 to 700.
- **An ordinary Friday is listed, with no sign that its range fell back.** Christmas Day, New Year's
  Day and three incidents left three Fridays, so the usual Friday's 700 had excess 600.
- **A segment that's within its range is blamed.** It was at 290, with a top of 300, while eight
  others were each 25 above their tops.
- A commute was listed on one segment that's usually 30 of its 3,030, while the other was silent.
- `/journey` gives an ordinary time, with no warning, for a day on which the road was closed.

The places don't match the queues:
- One queue took two places across four slow segments, and across a bottleneck at its daily 900.
- A shared queue that was 600 above its range went unnamed, since each commute had 700 of its own.
- Two queues shared a place across a silent segment.

### What else was tried, with no bug found

- A model written for this review, in 240 random cities with gaps, holidays, incidents, closures and
  new sensors. `/normal` agreed in all, and `/delays` in the 180 that were set in the present. They
  were in four time zones, on both sides of Thursday's midnight and across changes of the clock.
- A stranger and each role on reads and writes, a replaced token, and one idempotency key sent eight
  times at once and by other accounts.
- Odd names, the ends of the calendar, leap seconds, times under a microsecond apart, huge numbers
  and paging. None got a 500.
- Races for a name and for the 200th commute, and twelve feeders at once. A restart during uploads
  kept every batch that was acknowledged, and the same list.
- 200 commutes of 50 segments, with 7 million readings: a list took 6 to 7 seconds. Past incidents
  slow it. With 500 in eight weeks on 25 segments that every commute shares, it took 9. With 2,000 it
  took 18, and with 10,000 it got 504. That last is more than producers would enter.

### The proofs

These slips, planted in a copy, left their claims proved:
- Learning the range for 15 minutes ago with no holidays. **It passes `stet test` too.**
- Holding a measured part's segments against one another's past readings, by taking them in order of
  id. Tests catch it.
- Giving a closure's commutes the wrong id and name. Tests catch it.
- Showing a wrong `arrival` in `/journey`, and letting producers in as the admin. The tests weren't
  run on these two.

## 2027-01-08, a second review, at 52894c9

One new bug. The code hasn't changed since the review above, so its bug is open too. Everything here
was seen on the running server, with Postgres. Times are in seconds.

### Bug: a daily jam is listed when only its lightest days are left in the range

**Input.** Coast drives A, B. Both are read at 08:00 and every 15 minutes before and after, for eight
weeks, and no reading is missing or late. B always takes 100. A's daily jam takes 800, except on every
sixth day (1, 7, 13… days ago), when it takes 500. Today it's at its usual 800. Ask for `/delays` five
seconds after today's 08:00 reading. (To repeat it at any hour, use the present time of day for 08:00.)

**The right answer** is no delay on the list, whether Coast is `usual` or is named as unjudged. At this
time it read 900, just as it does today, on 33 of the last 40 working days. SPEC.md says not to spend
airtime on such a jam, and rule 5 in NOTES.md says that it "is never on the list". README.md does say
that a day with a gap or an incident is left out. But no limit there says that this can put a daily jam
on air, and nothing says how often a feeder has to report.

**The program** lists Coast with `seconds` 900, a `normal` of 600, 600 and 600, and delay and excess 300.
`/now` says `unusual`. `/normal` has just the light days: 6 on a Thursday, and 7 on a Friday, which says
`working`. With the same traffic read every five minutes, it's `usual`, against 600, 900 and 900.

Readings every five minutes give the same wrong list in two other cases:
- The feed stops for the day after its 08:00 reading.
- Roadworks on B start at 08:12 every day, and are entered as incidents.

It doesn't take chosen numbers. In 200 random commutes of 2 to 6 segments, past days took 70% to 130% of
today's times. Read every 15 minutes, 12 were listed, with an excess of up to 518. Read every 5 or 10
minutes, none was.

### For the owner to decide

These follow the written rules, but could hurt a reporter. None is in the review above.

A real delay is missed:
- **A feed that reports every 15 minutes leaves about half of the commutes unjudged,** even while its
  readings are current. That was 107 of those 200, as `too_little_history`, with eight full weeks. One
  commute with A at 3,000 against 700 was unjudged while both its sensors worked, and listed when B's
  was silent.
- **A crash that empties the daily bottleneck beyond it is `usual`.** A was at 1,000 against 100, with
  its incident entered, and B at 100 against 1,000. The list said nothing.
- **Correcting a closure's description reopens the road,** if the `PUT` leaves out `closed`. The closure
  left the list, and its commute was `usual`.

Something misleading goes on air:
- **The crash at the head of a queue isn't named.** A and B were at 900 against 100, and the incident
  was on C, just beyond them. `incidents` was empty, both with C flowing and with C silent.
- **A queue that has been clearing for ten minutes is `worsening`.** Its last four readings were 100,
  2,000, 1,400 and 700.
- A jam that fell from 1,500 to 900 was `unknown`, since a clear segment outside it had been silent. The
  commute in `also_delayed` had every reading.
- One wild reading is enough. After weeks at 100, a single 86,400 was listed as a delay of 86,300.
- The Thursday before a holiday was listed with excess 600, on an ordinary Friday's traffic.

One queue takes two places. Through drives A, B, C, and:
- They're at 1,190, 1,170 and 1,180, each against 1,000. East drives B, C.
- They're at 900, 115 and 1,150, against 100, 100 and 1,000. East drives C. Here one commute does drive
  the slow stretch and both its ends, and each end is in a place's `jam_segment_ids`.

**The largest list needs a database that's close by.** With 200 commutes of 50 segments, it makes about
11,000 round trips. It took 6 to 7 seconds directly, and 11 through a local relay. With 1 ms added to
each trip it took 23, with 2 ms it took 34, and with 5 ms it got 504. README.md's timings don't say so.

### What else was tried, with no bug found

- Two copies of the server, started together on an empty database. Between them they had 24 full batches
  for the same moments at once, one idempotency key 16 times, reroutes during reads, and a replaced token.
- Database connections cut again and again during 200 uploads. Each batch was saved whole or not at all,
  and none that was acknowledged was lost. A list that was cut got 503, and the next one worked.
- An upgrade from the build before closures, which kept its list, incident and token.
- Sixty stalled uploads, which held nobody up and saved nothing. Thirty abandoned full-size lists, which
  didn't slow the next. Twenty reporters at once, of whom the last waited 35 seconds. `SQL_POOL` at 1,
  3 and 4, with small lists.
- One jam of 3,401 segments, joined in a zigzag by 200 commutes. It took one place, and 5 seconds.
- `/normal`'s days in eight more zones, with a half-hour change of the clock, a skipped midnight and a
  skipped Friday.
- Misspelled and repeated fields, fractions of a second, times with no offset, and dates that don't exist.
