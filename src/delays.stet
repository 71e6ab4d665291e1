// The reporter's list: the unusual delays, worst first, with one place for each jam.
import json { Json }
import server/db { Tx }
import server/http { SignedIn }
import server/verbs { Verbs }
import ./api { RangeView }
import ./incidents
import ./rules/incident { Incident }
import ./rules/jam
import ./rules/ranking { Delay, Place }
import ./rules/trend { Trend }
import ./segments { Segment }
import ./survey { Judged, Survey, Unjudged }

pub fn add_routes(edit router: http.Router<Text>) {
  router.with(http.Options { time_limit: 60s }, group => group.query("GET /delays", list_delays))
}

data DelayedCommute {
  id: Int,
  name: Text,
  seconds: Int,
  normal: RangeView,
  delay_seconds: Int,
  excess_seconds: Int,
}

data Entry {
  commute: DelayedCommute,
  segment: Segment,
  trend: Trend,
  jam_segment_ids: List<Int>,
  incidents: List<Incident>,
  also_delayed: List<DelayedCommute>,
}

// An empty list of delays only means clear roads if nothing is unjudged.
data Bulletin is Json { at: Moment, delays: List<Entry>, unjudged: List<Unjudged> }

fn list_delays(_: SignedIn<Text>, edit tx: Tx) -> Bulletin {
  found = survey.of_all(edit tx, Clock.now())
  delays = found.judged.values().filter_map(each => delay_of(each))
  jammed = found.judged.values().flat_map(each => each.verdict.jammed_ids)
  links = jam.links_on(found.commutes.map(commute => commute.segment_ids), jammed)
  entries = ranking.rank(delays, links).map(place => entry_for(edit tx, place, found))
  Bulletin { at: found.at, delays: entries, unjudged: found.unjudged }
}

fn delay_of(judged: Judged) -> Delay? {
  if not judged.verdict.is_unusual { return none }
  Delay {
    commute_id: judged.commute.id,
    culprit_id: judged.verdict.culprit_id,
    excess_seconds: judged.verdict.excess_seconds,
  }
}

fn view_of(judged: Judged) -> DelayedCommute {
  DelayedCommute {
    id: judged.commute.id,
    name: judged.commute.name,
    seconds: judged.now.seconds,
    normal: RangeView.of(judged.normal),
    delay_seconds: judged.verdict.delay_seconds,
    excess_seconds: judged.verdict.excess_seconds,
  }
}

fn entry_for(edit tx: Tx, place: Place, found: Survey) -> Entry {
  lead = source_of(place.lead, found)
  jam_segment_ids = place.segment_ids.keys().sorted()
  Entry {
    commute: view_of(lead),
    segment: segments.find(edit tx, place.lead.culprit_id),
    trend: lead.trend,
    incidents: incidents.between(edit tx, jam_segment_ids, found.at, found.at),
    jam_segment_ids,
    also_delayed: place.others.map(delay => view_of(source_of(delay, found))),
  }
}

fn source_of(delay: Delay, found: Survey) -> read Judged {
  found.judged.get(delay.commute_id) else panic("each delay is a judged commute's")
}
