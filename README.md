# Worse Than the Usual Commute

A traffic reporter has thirty seconds, and shouldn't spend them on a hold-up that happens every day.
This service compares current journey times with those on similar past days, and ranks the delays that
are unusual enough to mention on air. Feeders upload travel times, producers define the commutes,
holidays and incidents, and reporters read the list. It's an HTTP service that keeps its data in
Postgres 14 or later.

## Run it

    stet build
    export ADMIN_TOKEN=$(openssl rand -hex 16) TIME_ZONE=Europe/London
    kit/bin/with-database tmp/main &

That serves http://127.0.0.1:8080 on a development database. The server won't start unless `TIME_ZONE`
names the station's zone, and `ADMIN_TOKEN` has at least 16 bytes. For production, build with
`stet release`, and set `DATABASE_URL`. `HOST` and `PORT` say where it listens, and `HOSTS` lists the
names that it answers to.

Once it's up, this gives a bridge six weeks of five-minute crossings and then a bad one, and asks for
the list:

    api() { curl -s "127.0.0.1:8080$1" -H "Authorization: Bearer $ADMIN_TOKEN" ${2:+--json "$2"}; echo; }
    reading() {
      at=$(TZ=$TIME_ZONE date -d "$1" -Iseconds)
      api /readings '{"readings": [{"segment_id": 1, "observed_at": "'$at'", "seconds": '$2'}]}'
    }

    api /segments '{"name": "Tay Bridge, northbound"}'
    api /commutes '{"name": "Newport to Dundee", "segment_ids": [1]}'
    for days in $(seq 42); do reading "$days days ago" 300; done > /dev/null
    reading "20 minutes ago" 1200
    reading now 900
    api /delays

```json
{"at": "…",
 "delays": [{
   "commute": {"id": 1, "name": "Newport to Dundee", "seconds": 900,
               "normal": {"low_seconds": 300, "typical_seconds": 300, "high_seconds": 300},
               "delay_seconds": 600, "excess_seconds": 600},
   "segment": {"id": 1, "name": "Tay Bridge, northbound"},
   "trend": "easing", "jam_segment_ids": [1], "incidents": [], "also_delayed": []}],
 "closures": [], "unjudged": []}
```

The crossing takes 600 seconds longer than it normally does, but it's quicker than it was a quarter of
an hour ago.

## Routes

Send a token as `Authorization: Bearer …`. Every account may read, and the admin may do everything.
`ADMIN_TOKEN` is account 1's only token, and only ends when that setting is changed. Other accounts
keep their tokens when it does, including other admins. `GET /healthz` needs no token.

Bodies are JSON, and times are RFC 3339 (in a query, write `+` as `%2B`). A name may have up to 200
characters, and an incident's description up to 1,000. Neither may be blank. A reading is 1 to 86,400
seconds. A `PUT` replaces everything, so one that leaves out an incident's `closed` reopens the road.

| Who | Route | Body or reply |
|-|-|-|
| Admin | `POST /accounts` | `name`, and a `role` of `reporter`, `feeder`, `producer` or `admin` |
| Admin | `POST /accounts/:id/token` | Replies with a new `token`, which ends the last one issued. Account 1 gets 409 |
| Feeder | `POST /readings` | `readings`: up to 10,000 of `segment_id`, `observed_at`, `seconds` |
| Producer | `POST /segments` | `name` |
| Producer | `POST /commutes`, `PUT` or `DELETE /commutes/:id` | `name`, and `segment_ids` in driving order |
| Producer | `PUT` or `DELETE /holidays/:date` | `name` |
| Producer | `POST /incidents`, `PUT` or `DELETE /incidents/:id` | `segment_id`, `description`, `starts_at`, `ends_at` if it's known, and `closed`, which is false if it's left out |
| Any role | `GET /delays` | The ranked `delays`, the `closures`, and the commutes that are `unjudged`, each with its `reason` |
| Any role | `GET /commutes/:id/now` | The current time, and a `status` of `unusual`, `usual`, `usual_where_measured`, `too_little_history`, `stale` or `closed` |
| Any role | `GET /commutes/:id/journey?departure=…` | A past journey, segment by segment |
| Any role | `GET /commutes/:id/normal?departure=…` | The normal range, the `days` that it came from, and their `kind_of_day` |
| Any role | `GET /segments`, `/commutes`, `/holidays`, `/incidents` | A page of `items`. Pass its `next` as `?after=`, and its size as `limit` |
| Any role | `GET /commutes/:id` | One commute's definition |

## How it decides

### Measuring a commute

A **segment** is a stretch of road in one direction, and a **commute** is a route along some segments. A
**reading** is one segment's travel time. It's **current** for 10 minutes from when it was taken.

A segment is **closed** while an incident with `closed` is going on, whatever its readings say. It's
**silent** while it's closed, has no current reading, or its latest was taken while it was closed. No
earlier reading stands in. Replies list silent segments as `stale_segment_ids`. A commute's other
segments are its **measured part**.

A **journey** follows a driver along a commute. For each segment, it uses the latest reading that was
current when the driver got there. A **snapshot** adds up the readings that are current at one moment. A
commute's current time is its snapshot now, from each segment's latest reading.

### Learning what's normal

A **range** runs from the 10th to the 90th percentile of the times on similar days, and the median is
**typical**. A commute has one range for its journeys and another for its snapshots, and each needs five
days. `/normal` shows both, with the journeys' `days`, and gets 409 if either is missing.

- **Similar days** are those of the same kind in the last eight weeks, at the same time on the local
  clock. The kinds are working days, Saturdays, and Sundays together with holidays.
- A day's journey and its snapshot are each used or left out on their own. One is left out if it has a
  gap in its readings, met a known incident or, for a working day, touched a holiday.
- The working week has two parts, which are Fridays and Mondays to Thursdays. A journey goes by its
  departure and a snapshot by its moment, on the local clock. A working day's range keeps to its own part
  if five of those days are left, and otherwise falls back on the whole working week. Every range settles
  that for itself. In `/normal`, `kind_of_day` is `friday`, `monday_to_thursday`, `saturday` or
  `sunday_or_holiday`, or `working` if the journeys' range fell back.
- Today's newest readings may not have arrived, so like is compared with like. Of a segment's readings
  that were current on a past day, that day's snapshot takes the one whose age is nearest that of today's
  reading. The later wins a tie. Only `/normal` takes the latest instead, so its ranges can differ from
  the one in `/now`.

### Judging a commute

A commute's `delay_seconds` is its time above what's typical, and its `excess_seconds` is its time above
the top of its range. A delay is **unusual** if its excess is at least 2 minutes, and a tenth of the
typical time.

- A whole commute is judged once its snapshots have a range. If its journeys have one too, each figure is
  the higher of the two. That's the `normal` in `/now` and `/delays`.
- A commute with silent segments, none of them closed, is judged on its measured part, against that
  part's snapshots alone. That needs at least half of its segments, and five days, or it's `stale`. It's
  shown with `measured_seconds` and `measured_normal` in place of `seconds` and `normal`. If the part is
  unusual, it's listed like any other. If not, it's in `unjudged` as `usual_where_measured`.
- A commute that drives a closed segment is in `unjudged` as `closed`, whatever else is true of it. Its
  `/now` has `closed_segment_ids`, and no time.

### From segments to places on the list

Each segment has a range and a median of its own, from the snapshots that its commute is judged by. On a
commute that can't be judged even in part, each measured segment is held against its own snapshots, as if
it were a commute. One with too few days is then neither slow nor jammed.

Each of these words builds on the ones before it.

1. A segment is **slow** if it's at least a tenth above its median.
2. A segment is **jammed** if it's above its range by at least a fifth of its median, or is blamed for an
   unusual delay.
3. A **slow stretch** is one to three slow or silent segments in a row, between two that are jammed by
   that rule on the same commute. Its segments count as jammed too, so that a daily bottleneck or a dead
   sensor doesn't cut the traffic in two. A silent segment is jammed in no other way.
4. A **queue** is a run of jammed segments on one commute.
5. A **jam** is all the queues that share segments or follow one another, on any commutes.
6. A **place** is one entry in `delays`. There's one for each jam that has the blame for an unusual delay.

Suppose that North drives A, B and C, and that East drives C and D. A, C and D are jammed, and B is only
slow, so B is a slow stretch. North's queue is A to C, and East's is C and D. Together they're one jam,
which takes one place.

**The blame.** One segment is blamed for each delay, as the most responsible. Before that, each of the
commute's queues is weighed, and so is each segment that's in none. Its **weight** is the sum of its
segments' seconds above their own ranges. The segment that's blamed is in the heaviest. Within that, or
among those that tie, it's the one furthest above its range. If none weighs 30 seconds, it's the one
furthest above its median. A silent segment weighs nothing and is never blamed. Nor is anything blamed
on a commute that can't be judged, so its queues join jams but never make a place by themselves.

**The order.** A delay goes under the jam that has its blamed `segment`. The commute with the most excess
leads each place, and the rest are `also_delayed`. The places are in order of excess too, and the older
commute breaks a tie.

**The incidents.** A place names those going on now on its `jam_segment_ids`, or on a segment that
directly follows one of those on a commute that it lists. That segment may be flowing or silent. Each
comes once, in order of id.

**The trend.** This compares the leading commute's time through the jam with 15 minutes ago. It's `easing`
or `worsening` if that moved by 30 seconds and a twentieth, and `steady` if not. It's `unknown` if any of
the commute's measured segments was silent then.
- It counts each run of the commute's segments, jammed now or then, that has one of the place's
  `jam_segment_ids`. Those all count as jammed now.
- What was jammed then is worked out from that commute alone, against the ranges for that time of day. If
  that time has too few days, the present time's ranges stand in.
- Segments that are silent now add no time, and count as silent then too.

**The closures.** A closure is a run of closed segments that follow one another on any commutes. It has
its `segments`, the `incidents` that close them now, and the `commutes` that drive any of them, each in
order of id. The one with the most commutes comes first, and the lowest segment id breaks a tie.

## Its limits

**The largest list needs a database close by.** With 200 commutes of 50 segments, a list makes over
10,000 round trips to Postgres. It takes 2 to 6 seconds if they share a machine, but got 504 with 5 ms
added to each trip.
- That's with one reading a day. One every five minutes around that hour about doubles it, and so does a
  trend for every commute.
- Thousands of past incidents slow it too. With 2,000 on segments that every commute shares, it took about
  three times as long, and with 10,000 it got 504.
- A commute that's closed or judged in part costs under half as much as a whole one, and one with too few
  days about two thirds.

**A commute's time is taken as it comes.**
- One wild reading is enough for a commute to be listed.
- A crash that empties the bottleneck beyond it can be `usual`, since the commute's total hardly changes.
- A current time isn't a forecast, and the journeys' range can hide a delay while the rush builds. Past
  drivers met traffic that today's snapshot doesn't have yet, so a crash just before the rush may be `usual`.
- `/journey` gives a time with no warning for a day on which the road was closed, if it was read then.

**The trend only compares two moments.**
- A queue that peaked ten minutes ago can be `worsening`, though it has been clearing since.
- A growing delay can be `easing`, if a daily hold-up beside it is clearing faster.
- A trend is `unknown` for up to 15 minutes after a segment stops being silent, even one outside the jam.
- In a holiday's first 15 minutes, the trend looks back to the day before. If that time has too few days,
  the holiday's own range stands in. That trend is the holiday's, and no working day's range is learned
  from it.

**A jam isn't always what a driver would call one tailback.**
- One tailback takes two places if it runs through four or more segments in a row that are only slow or
  silent. It also does if no one commute drives a slow stretch and finds both of its ends jammed.
- So does one that runs through a segment that's neither slow nor jammed. That may be a bottleneck that's
  as bad on most of its range's days, or a measured segment that has too few days.
- Two separate tailbacks share a place if only a slow stretch lies between them, even one that's closed,
  or silent and really clear. Slow or silent segments beyond a queue's ends are never part of it.
- Commutes that share a queue take a place each if each is blamed on something else, which weighs as much
  or more. If they all are, the shared queue isn't named.
- Segments that are each under a fifth above their ranges make no queue, so each is weighed alone. If
  nothing weighs 30 seconds, the blame can fall on a bottleneck that's within its range.
- A jam isn't listed unless a commute that can be judged, whole or in part, is blamed on it. So the jam
  behind a closure isn't, if every commute that drives it is closed.
- An incident beyond a jam is only named if it's on the very next segment, on a commute that the place
  lists. So one that closes that segment is only in `closures`.

**A range is only as good as its readings.**
- Slow journeys are the likeliest to run into a gap or an incident. So on a sparse feed, `/normal` may
  show the journeys of just the lightest days, or get 409 for a commute that's judged.
- The past reading that's nearest in age is used however far off it is, so long as it was current. So after
  a feeder changes its timetable, a daily hold-up that's clearing may be listed.
- A feed that reports less often than every 10 minutes leaves its segments silent for part of the time.

**Nothing speaks for a silent segment.**
- A delay on silent segments goes unseen. Half a commute is counted in segments, and may be much less
  than half of its time.
- A part may be unusual where the whole wouldn't be. It only needs a tenth of its own typical time, and
  has no journeys to show that the daily rush was about to begin.
- A sensor that reports but has too few days still leaves its commutes unjudged. So when one is new, or
  comes back after seven weeks or more, they lose their verdicts until it has five days.
- A road is only closed if a producer says so. If it was read while it was closed, it's silent from when it
  reopens until its next reading.
- Closed segments that no commute drives in a row are separate closures, even if they're one road.

**Eight weeks have few Fridays.**
- With eight days at most, the top of a Friday's range is its worst day. So a Friday's delay that the
  whole working week would call unusual may not be listed. One bad Friday raises that top for eight weeks,
  unless a producer enters its incident.
- Only the weekday says which part of the week a working day is in, so a Thursday before a holiday isn't
  compared with Fridays.
- A range that falls back mixes the two parts, so an ordinary Friday may be listed, and a Friday's rush
  may hide a Monday's delay. `/now` and `/delays` don't say when that has happened.

## What's proved, and what's only tested

In short, the decisions are proved, and finding the rows that they're made from is only tested. Whatever
rows the database returns, it's proved that:
- A journey's seconds equal the sum of its segments' seconds.
- Holidays never shape a working day's range.
- A stale reading never passes as current.
- Each unusual commute is listed exactly once, and each jam takes at most one place.

The proofs cover the calls that return, so they don't rule out an error or a timeout.

### Proved

"Found" means read from the database, or worked out from what was read.

- **Journeys and snapshots.** A journey enters each segment as it leaves the one before, and uses the
  current reading that was found for that moment. `/journey` shows the whole route, or refuses one that
  has a gap or isn't over. No reading counts as current, now or 15 minutes ago, if its segment was found
  to be closed then or when it was taken. A commute only has `seconds` if all of its segments have
  current readings.
- **Ranges.** The similar days, the days that are left out and the fallback follow the rules above, so five
  usable days always give a range. Its figures are exactly the three percentiles. `/normal` shows what was
  learned, and the figures in `/now` and `/delays` add up.
- **Verdicts.** A delay past the thresholds is always unusual. A time that more than a tenth of its range's
  days matched or exceeded never is. An open commute is judged if half of its segments were found to be
  measured and share five usable snapshots. It's only `usual` if all of them were measured, and one that
  drives a closed segment is `closed`, with no time.
- **Queues, blame and trends.** These follow the rules above, given the readings and ranges that were found.
  A trend never compares a reading with itself.
- **The list.** Each place is one whole jam and no more, with its leading commute's trend, and the worst
  comes first. No usual commute is named as delayed. One that isn't judged, or is only usual where it's
  measured, is named once in `unjudged`. Each closed segment is in exactly one closure, in the order above.
- **Roles.** Just feeders and the admin are let in as a feeder, and just producers and the admin as a
  producer. Every such caller's token is checked again, as is an admin's. No stored token signs in as
  account 1.

### Only tested

- The statements find the right rows and change the right ones. That includes the latest reading, the one
  nearest in age, and the span of time in which a range's incidents are looked for.
- A daily hold-up stays off the list when feeds are late or sparse.
- A segment is only silent for the reasons above. Changing its readings, or any that were taken during a
  closure, changes nothing in `/now` or `/delays`.
- Each segment of a measured part, or of the snapshot 15 minutes ago, is held against its own past
  readings. One on an unjudged commute is given every day and incident that it would have on its own.
- Local dates and times, readings' ages and every reply's JSON are right. So are the clock times in
  `/journey`, the name in `kind_of_day`, the order of a place's incidents, and a closure's commutes' names
  and ids.
- Lists take turns and hold up no other request, and they cost what's said above.
- The rest of signing in works, each route asks for the right role, and a write's check finds that its
  token has ended. Only an admin is let in as one, and account 1 is issued no token.

The list, `/now` and `/normal` are also compared with a plain model in 500 random cities. In 60 more, an
ordinary day has to list nothing.

### Checked at run time

Each list checks that the database gave it no commute twice. The database refuses a reading that's out of
bounds, a route that repeats a segment, and an incident that doesn't end after it starts.

## Working on it

Run `stet prove --thorough`, and then `stet test --thorough --scripts`. That includes test/largest.py, which
runs the largest list. slow/closures.sh goes on to close all 10,000 of its segments, so run that by hand
after `stet build`. AGENTS.md says where the code and its tests are, and NOTES.md has the finer rules.
