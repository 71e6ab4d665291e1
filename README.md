# Worse Than the Usual Commute

A radio traffic service. It compares current journey times with similar past days, and ranks the
delays that are unusual enough to mention on air. It's an HTTP service that keeps its data in
Postgres 14 or later.

## Run it

    stet build
    export ADMIN_TOKEN=$(openssl rand -hex 16) TIME_ZONE=Europe/London
    kit/bin/with-database tmp/main &

That serves http://127.0.0.1:8080 on a development database. For production, build with
`stet release`, and set `DATABASE_URL`. `HOST` and `PORT` say where it listens, and `HOSTS` lists the
names that it answers to. `TIME_ZONE` is the station's, and is required.

Once it's up, this gives a bridge six weeks of five-minute crossings, and then a bad one:

    api() { curl -s "127.0.0.1:8080$1" -H "Authorization: Bearer $ADMIN_TOKEN" ${2:+--json "$2"}; echo; }
    reading() {
      at=$(TZ=$TIME_ZONE date -d "$1" -Iseconds)
      api /readings '{"readings": [{"segment_id": 1, "observed_at": "'$at'", "seconds": '$2'}]}'
    }

    api /segments '{"name": "Tay Bridge, northbound"}'
    api /commutes '{"name": "Newport to Dundee", "segment_ids": [1]}'
    for days in $(seq 42); do reading "$days days ago" 300; done > /dev/null
    reading "20 minutes ago" 1200
    reading now 900
    api /delays

```json
{"at": "…",
 "delays": [{
   "commute": {"id": 1, "name": "Newport to Dundee", "seconds": 900,
               "normal": {"low_seconds": 300, "typical_seconds": 300, "high_seconds": 300},
               "delay_seconds": 600, "excess_seconds": 600},
   "segment": {"id": 1, "name": "Tay Bridge, northbound"},
   "trend": "easing", "jam_segment_ids": [1], "incidents": [], "also_delayed": []}],
 "closures": [], "unjudged": []}
```

## Routes

Send a token as `Authorization: Bearer …`. Every account may read, and the admin may do everything.
`ADMIN_TOKEN` is account 1's only token, and only ends when that setting is changed. Other accounts
keep their tokens when it does, including other admins.
Bodies are JSON, and times are RFC 3339 (in a query, write `+` as `%2B`).

| Who | Route | Body or reply |
|-|-|-|
| Admin | `POST /accounts` | `name`, and a `role` of `reporter`, `feeder`, `producer` or `admin` |
| Admin | `POST /accounts/:id/token` | Replies with a new `token`, which ends the last one issued. Account 1 gets 409 |
| Feeder | `POST /readings` | `readings`: up to 10,000 of `segment_id`, `observed_at`, `seconds` |
| Producer | `POST /segments` | `name` |
| Producer | `POST /commutes`, `PUT` or `DELETE /commutes/:id` | `name`, and `segment_ids` in driving order |
| Producer | `PUT` or `DELETE /holidays/:date` | `name` |
| Producer | `POST /incidents`, `PUT` or `DELETE /incidents/:id` | `segment_id`, `description`, `starts_at`, `ends_at` if it's known, and `closed`, which is false if it's left out |
| Any role | `GET /delays` | The ranked `delays`, the `closures`, and the commutes that are `unjudged`, each with its `reason` |
| Any role | `GET /commutes/:id/now` | The current time, and a `status` of `unusual`, `usual`, `usual_where_measured`, `too_little_history`, `stale` or `closed` |
| Any role | `GET /commutes/:id/journey?departure=…` | A past journey, segment by segment |
| Any role | `GET /commutes/:id/normal?departure=…` | The normal range, the `days` that it came from, and their `kind_of_day` |
| Any role | `GET /segments`, `/commutes`, `/holidays`, `/incidents` | A page of `items`. Pass its `next` as `?after=` |
| Any role | `GET /commutes/:id` | One commute's definition |

`GET /healthz` needs no token.

## How it decides

- **A reading is current** for 10 minutes from when it was taken.
- **A segment is closed** while an incident with `closed` is going on, whatever its readings say. It's
  **silent** while it's closed, has no current reading, or its latest was taken while it was closed. No
  earlier reading stands in. A commute's other segments are its **measured part**.
- **A past journey** uses, for each segment, the latest reading that was current when the driver got
  there. **A snapshot** adds up the readings that are current at one moment. A commute's current time
  is its snapshot now, from each segment's latest reading.
- **Like is compared with like.** For each segment, a past day's snapshot takes, among the readings that
  were current then, the one whose age is nearest that of today's reading. The later wins a tie. That holds
  for whole commutes, measured parts, unjudged commutes' segments, and 15 minutes ago. `/normal` takes the
  latest reading, so its ranges can differ from the one in `/now`.
- **Similar days** are those of the same kind in the last eight weeks, at the same time on the local
  clock. The kinds are working days, Saturdays, and Sundays together with holidays. A day's journey and
  its snapshot are each used or left out on their own. One is left out if it has a gap, met a known
  incident or, for a working day, touched a holiday. Each range needs five days.
- **The working week has two parts:** Fridays, and Mondays to Thursdays. A journey goes by its departure
  and a snapshot by its moment, on the local clock. A working day's range keeps to its own part if five of
  those days are left, and otherwise falls back on the whole working week. That's settled separately for
  a whole commute's journeys, its snapshots, a measured part, an unjudged commute's segment, and 15 minutes
  ago. In `/normal`, `kind_of_day` is `friday`, `monday_to_thursday`, `saturday` or `sunday_or_holiday`, or
  `working` if the journeys' range fell back.
- **The normal range** is the 10th to the 90th percentile of those days' journeys, and the median is
  typical. Their snapshots have a range too. `/normal` shows both, with the journeys' `days`, and gets 409
  if either is missing.
- **A whole commute is judged** once its snapshots have a range. If its journeys have one too, each figure
  is the higher of the two. That's the `normal` in `/now` and `/delays`. `excess_seconds` is above its top,
  and `delay_seconds` is above its median. Each segment's own range comes from those snapshots alone.
- **A commute with silent segments,** none closed, is judged on its measured part. That needs at least
  half of its segments, and five days, or it's `stale`. The part's range and its segments' come from its
  snapshots alone. The commute is shown with `measured_seconds` and `measured_normal` in place of `seconds`
  and `normal`, and with its `stale_segment_ids`. If the part is unusual, it's listed like any other. If
  not, it's in `unjudged` as `usual_where_measured`.
- **A commute that drives a closed segment** is in `unjudged` as `closed`, whatever else is true of it.
  Its `/now` has `closed_segment_ids`, and no time.
- **A closure** is a run of closed segments that follow one another on any commutes. It has its
  `segments`, the `incidents` that close them now, and the `commutes` that drive any of them, each in order
  of id. The one with the most commutes comes first, and the lowest segment id breaks a tie.
- **A delay is unusual** if its excess is at least 2 minutes, and a tenth of the typical time.
- **A commute's queues** are its runs of jammed segments, as they are before any segment is blamed.
  Every other segment stands alone. Each queue or lone segment *weighs* the sum of its segments' seconds
  above their own ranges for this time of day, and a segment within its range adds nothing. Nor does a
  silent one, which is never blamed.
- **The segment most responsible** is in the heaviest. Within that, or among those that tie, it's the
  one furthest above its range. If none weighs 30 seconds, it's the one furthest above its own median.
- **A jam** is a run of jammed segments that follow one another on any commutes. A segment is jammed
  if it's above its range by a fifth of its median, or is responsible for an unusual delay.
- **A slow stretch** is jammed too, so that a queue through a daily bottleneck is one jam. That's one
  to three segments in a row, each silent or at least a tenth above its own median for this time of day.
  The segments just before and after it must both be jammed, by the rule above, on the same commute. It
  counts in `jam_segment_ids`, for the incidents named, and for the trend, now and 15 minutes ago. A
  silent segment joins a jam in no other way.
- **On a commute that can't be judged,** even in part, each measured segment is held against the range
  of its own snapshots, as if it were a commute. It's jammed or slow by the rules above, though none is
  blamed, and one with too few days is neither. Such segments join jams, and count in `jam_segment_ids`
  and for the incidents named, but never make a place by themselves.
- **The list** has one place for each jam that's responsible for an unusual delay, in order of
  excess. The worst commute leads it, and the rest are `also_delayed`. A delay goes under the jam that has
  its most responsible segment.
- **A place's `incidents`** are those going on now on its `jam_segment_ids`, or on a segment that directly
  follows one of those on its leading commute or one in `also_delayed`. That segment may be flowing or
  silent. Each comes once, in order of id.
- **The trend** compares the leading commute's time through the queue with 15 minutes ago. It's
  `easing` or `worsening` if that moved by 30 seconds and a twentieth, `steady` if not, and `unknown`
  if one of the commute's measured segments was silent then. That queue is every run on the commute,
  jammed now or then, that has one of the place's `jam_segment_ids`. Those all count as jammed now, but
  what was jammed then is worked out from that commute alone, against the ranges for that time of day. If
  that time has too few days, the present time's ranges stand in. Segments that are silent now add no time,
  and count as silent then too.

### Its limits

Travel times can't settle where every queue ends.

- One queue still takes two places if it runs through four or more segments in a row that are only
  slow or silent, or if no one commute drives a slow stretch and both its ends.
- So does one that runs through a segment that's neither slow nor jammed. That may be a bottleneck
  that's as bad on most of its range's days, or a measured segment that has too few days.
- Commutes that share a queue take a place each if each is blamed on something else, which weighs as
  much or more. If they all are, the shared queue isn't named.
- Segments that are each under a fifth above their ranges make no queue, so each is weighed alone. If
  nothing weighs 30 seconds, the blame can fall on a bottleneck that's within its range.
- Two separate queues share a place if only a slow stretch lies between them, even one that's closed,
  or silent and really clear. Slow or silent segments beyond a queue's ends are never part of it.
- A queue isn't listed unless a commute that can be judged, whole or in part, is blamed on it. So the
  queue behind a closure isn't, if every commute that drives it is closed.
- An incident beyond a queue is only named if it's on the very next segment, on a commute that the place
  lists. So one that closes that segment is only in `closures`.

A range is only as good as its readings.

- A current time isn't a forecast, and the journeys' range can hide a delay while the rush builds.
  Past drivers met a jam that today's snapshot
  doesn't have yet, so a crash just before the rush may be `usual`.
- Slow journeys are the likeliest to run into a gap or an incident. So on a sparse feed, `/normal` may
  show the journeys of just the lightest days, or get 409 for a commute that's judged.
- Past days may have no reading near the age of today's, as when a feeder changes its timetable. The
  nearest is used however far off it is, so long as it was current. So a daily jam that's clearing may
  be listed.
- In a holiday's first 15 minutes, the trend looks back to the day before. If that time has too few days,
  the holiday's own range stands in. That trend is the holiday's, and no working day's range is learned
  from it.
- A feed that reports less often than every 10 minutes leaves its segments silent for part of the time.

Nothing speaks for a road that's dark.

- A delay on silent segments goes unseen. Half a commute is counted in segments, and may be much less
  than half of its time.
- A part may be unusual where the whole wouldn't be. It only needs a tenth of its own typical time, and
  has no journeys to show that a daily jam was about to begin.
- A sensor that reports but has too few days still leaves its commutes unjudged. So when one is new, or
  comes back after seven weeks or more, they lose their verdicts until it has five days.
- A trend is `unknown` for up to 15 minutes after a segment stops being silent.
- A road is only closed if a producer says so. If it was read while it was closed, it's silent from when it
  reopens until its next reading.
- Closed segments that no commute drives in a row are separate closures, even if they're one road.

And eight weeks have few Fridays.

- With eight days at most, the top of a Friday's range is its worst day. So a Friday's delay that the
  whole working week would call unusual may not be listed. One bad Friday raises that top for eight weeks,
  unless a producer enters its incident.
- Only the weekday says which part of the week a working day is in, so a Thursday before a holiday isn't
  compared with Fridays.
- A range that falls back mixes the two parts, so an ordinary Friday may be listed, and a Friday's rush
  may hide a Monday's delay. `/now` and `/delays` don't say when that has happened.

## What's proved, and what's only tested

These are proved for every input, and for whatever rows the database returns. They cover the calls
that return, so they don't rule out an error or a timeout. "Found" means read from the database, or
worked out from what was read. Finding the right rows is only tested.

**Journeys and readings**
- A journey's or a snapshot's seconds equal the sum of its segments' seconds.
- A past journey follows its route, and enters each segment as it leaves the one before. It uses the
  reading that was found for that moment, and only stops short if that isn't current.
- `/journey` never shows part of a route. Once a journey is rebuilt, it's only refused if it has a gap
  or isn't over.
- No journey or snapshot has a reading that was over 10 minutes old, or not yet taken. A route has a
  snapshot whenever the readings found for it are all current. `/now` and `/delays` only give a
  commute `seconds` if each of its segments has a current reading. A measured part has at least half of
  its segments, and is only shown as `measured_seconds`, beside the segments that it lacks.
- No reading that's taken as current, now or 15 minutes ago, was taken during a closure that was found.

**The normal range**
- The similar days are those that the rules above name, and each journey in a range drove the whole
  commute. A measured part's range comes from that part's snapshots.
- Each segment's past snapshots are asked for at the age of today's reading, and `/normal`'s at an age of
  zero. Working out that age, and finding the reading nearest to it, are only tested.
- Holidays never shape a working day's range. None of its readings was taken on one, and none of its
  journeys entered a segment on one. That includes the range that's learned for 15 minutes ago.
- A similar day's journey is usable unless it has a gap, isn't over, met an incident, or breaks that
  holiday rule. So is its snapshot, and neither depends on the other.
- If a working day's own part of the week has five usable days, its range has all of that part's, and
  none from the other. Any other range has every usable day. So five usable days always give a range,
  and splitting the week costs no commute its verdict.
- A range is exactly the 10th, 50th and 90th percentiles, for a commute and for each of its segments.
- `/normal` shows the ranges and the days that were learned.
- In `/now` and `/delays`, a time less its shown typical time is its shown delay, and less its shown top
  is its excess. For a whole commute, each of the three figures shown is the higher of the journeys'
  and the snapshots', or just the snapshots' if the journeys have no range.

**Judging a commute**
- A time that was matched or exceeded by more than a tenth of its range's snapshots, or of its journeys,
  is never unusual, and one that's past the thresholds above always is. That this keeps a daily jam off
  the list when feeds are late or sparse is only tested.
- The segment most responsible, and a commute's jammed segments, are just those that the rules above
  name: every slow stretch between two jammed segments, and no other. A segment that's within its range
  is never blamed while something on its commute weighs 30 seconds, and a silent one never is.
- `/now` only says `usual` if every segment was measured. It says `closed` exactly when an incident
  closes one of them, and then gives no time.
- The trend follows its rule above, and never compares a reading with itself. It's `unknown` exactly
  when a segment that's measured now was silent 15 minutes ago. The readings from then are judged by the
  range for their own time of day, if there is one.

**The list that `/delays` returns**
- An open commute is judged if at least half of its segments were found to be measured, and those share
  five usable snapshots, whatever became of its journeys. So one new sensor can leave it unjudged.
- A commute that isn't judged, or is only usual where it's measured, is named once in `unjudged`, with
  its reason.
- A commute that drives a closed segment is named as `closed`, and is given no time.
- Each closed segment is in exactly one closure. A closure is one whole run of closed segments and no
  more, with just its own incidents, and an entry for each commute that drives it. The closures are in
  the order above.
- Each unusual commute is named exactly once, with its own figures, under the jam that has its most
  responsible segment. No other commute is named as delayed.
- On a commute that can't be judged even in part, the jammed segments are just those that the rules above
  name, given the readings and ranges that were found. Each is silent, or has a current reading and a
  range of that segment alone, from similar days, with no holiday in a working day's.
- Each place is one whole jam and no more, made of all the commutes' jammed segments. So no segment
  is in two places, and two jams that no route joins never share one. That's a jam as it's defined
  above, with those limits, and not every queue that a driver would call one.
- The worst comes first, among the places and within each, and the older commute breaks a tie. A
  place has its leading commute's trend in that jam.
- A place's incidents are those found for the present moment on its jam, and on the segments that directly
  follow it on the commutes that it lists. That each comes once, in order of id, is only tested.

**Roles**
- Just feeders and the admin are let in as a feeder, and just producers and the admin as a producer.
  Nobody is let in as either, or as the admin, until their token has been checked again.
- No stored token signs in as account 1.

**Where the proofs stop.** They can't see what a statement does, so it's only tested that the right
commutes, readings, holidays, incidents and segments are found and passed to these rules, and that each
write changes the right rows. Also only tested:
- the span of time in which a range's incidents are looked for
- that a segment of an unjudged commute is given every day and incident that it would have on its own
- that changing a silent segment's readings, or any that were taken during a closure, changes nothing in
  `/now` or `/delays`
- that a segment is only silent for the reasons above, and that no earlier reading stands in
- that each segment of a measured part, or of the snapshot 15 minutes ago, is held against its own past
  readings, and not another's on that commute
- the clock times that `/journey` shows for the arrival and for each segment
- the ids and names that a closure shows for its commutes
- a moment's local date and time, and the name that `/normal` gives as `kind_of_day`
- writing any reply as JSON
- that lists take turns and hold up no other request, and what unjudged commutes, silent segments and
  closures cost
- that only an admin is let in as one, and that account 1 is issued no token
- the rest of signing in, that a write's check finds that its token has ended, and which role each
  route asks for

**Checked at run time.** Each list checks that the database gave it no commute twice. The database
refuses a reading outside 1 to 86,400 seconds, a route that repeats a segment, and an incident that
doesn't end after it starts. A request whose name or description is blank gets 400.

The list with its trends, incidents and closures, `/now` and `/normal` are compared with a plain model in
500 random cities, with bottlenecks, changing traffic, shared highways, silent sensors, sparse and late
feeds, closed and reopened roads, detours and heavy Fridays. In 60 more, an ordinary day has to list nothing.
test/largest.py runs 200 commutes of 50 segments, whose list takes 2 to 6 seconds with one reading a day.
One every five minutes around that hour about doubles it, and so does a trend for every commute.
A commute that's closed or judged in part costs under half as much as a whole one, and one with too few days
about two thirds.
slow/closures.sh goes on to close all 10,000 segments. Run it by hand, after `stet build`.
