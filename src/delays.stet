// The reporter's list: the unusual delays, worst first, with one place for each jam.
import json { Json }
import server/db { Tx }
import server/http { SignedIn }
import server/verbs { Verbs }
import ./api { RangeView }
import ./commutes { Commute }
import ./history
import ./holidays
import ./incidents
import ./readings
import ./rules/incident { Incident }
import ./rules/jam
import ./rules/normal { Normal }
import ./rules/range { Range }
import ./rules/ranking { Delay, Place }
import ./rules/snapshot { Snapshot }
import ./rules/trend { Trend }
import ./rules/verdict { Verdict }
import ./segments { Segment }

pub fn add_routes(edit router: http.Router<Text>) {
  router.with(http.Options { time_limit: 60s }, group => group.query("GET /delays", list_delays))
}

type Reason = stale | too_little_history

data Unjudged { id: Int, name: Text, reason: Reason }
data Judged { commute: Commute, now: Snapshot, normal: Range, verdict: Verdict, trend: Trend }

data DelayedCommute {
  id: Int,
  name: Text,
  seconds: Int,
  normal: RangeView,
  delay_seconds: Int,
  excess_seconds: Int,
}

data Entry {
  commute: DelayedCommute,
  segment: Segment,
  trend: Trend,
  jam_segment_ids: List<Int>,
  incidents: List<Incident>,
  also_delayed: List<DelayedCommute>,
}

// An empty list of delays only means clear roads if nothing is unjudged.
data Bulletin is Json { at: Moment, delays: List<Entry>, unjudged: List<Unjudged> }

fn list_delays(_: SignedIn<Text>, edit tx: Tx) -> Bulletin {
  at = Clock.now()
  all = commutes.all(edit tx)
  (judged, unjudged) = judge_each(edit tx, all, at)

  delays = judged.values().filter_map(each => each.delay())
  jammed = judged.values().flat_map(each => each.verdict.jammed_ids)
  links = jam.links_on(all.map(commute => commute.segment_ids), jammed)
  entries = ranking.rank(delays, links).map(place => entry_for(edit tx, place, judged, at))
  Bulletin { at, delays: entries, unjudged }
}

// The judged commutes are returned by id.
fn judge_each(edit tx: Tx, all: [Commute], at: Moment) -> (Map<Int, Judged>, List<Unjudged>) {
  calendar = holidays.station_calendar(edit tx)
  var judged = Map<Int, Judged>(), unjudged = List<Unjudged>()
  for commute in all {
    (id, name) = (commute.id, commute.name)
    match history.standing_of(edit tx, calendar, commute.segment_ids, at) {
      :stale(_) => unjudged.push(Unjudged { id, name, reason: :stale })
      :too_little_history(_) => unjudged.push(Unjudged { id, name, reason: :too_little_history })
      :known(now, usual) => judged[id] = judge(edit tx, commute, now, usual)
    }
  }

  (judged, unjudged)
}

fn judge(edit tx: Tx, commute: Commute, now: Snapshot, usual: Normal) -> Judged {
  found = verdict.judge(now, usual)
  direction = match readings.measure(edit tx, commute.segment_ids, [now.at - trend.look_back])[0] {
    :current(earlier) => trend.between(earlier, now, usual, found)
    :stale(_) => Trend.unknown
  }

  Judged { commute, now, normal: usual.journeys, verdict: found, trend: direction }
}

fn Judged.delay(self) -> Delay? {
  if not @verdict.is_unusual { return none }
  Delay {
    commute_id: @commute.id,
    culprit_id: @verdict.culprit_id,
    excess_seconds: @verdict.excess_seconds,
  }
}

fn Judged.view(self) -> DelayedCommute {
  DelayedCommute {
    id: @commute.id,
    name: @commute.name,
    seconds: @now.seconds,
    normal: RangeView.of(@normal),
    delay_seconds: @verdict.delay_seconds,
    excess_seconds: @verdict.excess_seconds,
  }
}

fn entry_for(edit tx: Tx, place: Place, judged: Map<Int, Judged>, at: Moment) -> Entry {
  lead = source_of(place.lead, judged)
  jam_segment_ids = place.segment_ids.keys().sorted()
  Entry {
    commute: lead.view(),
    segment: segments.find(edit tx, place.lead.culprit_id),
    trend: lead.trend,
    incidents: incidents.between(edit tx, jam_segment_ids, at, at),
    jam_segment_ids,
    also_delayed: place.others.map(delay => source_of(delay, judged).view()),
  }
}

fn source_of(delay: Delay, judged: Map<Int, Judged>) -> read Judged {
  judged.get(delay.commute_id) else panic("each delay is a judged commute's")
}
