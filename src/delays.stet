// The reporter's list: the unusual delays, worst first, with one place for each jam.
part proofs/delays

import error
import json { Json }
import server/db { Tx }
import server/http { SignedIn }
import server/slots
import server/verbs { Verbs }
import ./access { Bearer }
import ./api { RangeView, TimeView }
import ./closures { Closure }
import ./incidents
import ./rules/incident { Incident }
import ./rules/jam
import ./rules/ranking { Delay, Place }
import ./rules/trend { Trend }
import ./rules/verdict { Verdict }
import ./segments { Segment }
import ./survey { Judged, Survey, Unjudged }

const time_limit = 60s

pub fn add_routes(edit router: http.Router<Bearer>) {
  router.with(http.Options { time_limit }, group => group.read("GET /delays", list_in_turn))
}

// A list can hold one of the database's 16 connections for seconds, so only a few are made at once.
// One account never has every turn.
const max_lists = 4

fn list_in_turn(_: SignedIn<Bearer>) -> Bulletin {
  claim if succeeds { list_delays returned result }

  slots.run_when_free("lists", () => max_lists, time_limit, max_per_tenant: max_lists - 1, () => {
    db.snapshot(tx => list_delays(edit tx))
  }) else fail error.unavailable("too many lists are being made", code: "busy")
}

// One with silent segments has the `measured_` figures in place of the others.
data DelayedCommute {
  id: Int,
  name: Text,
  seconds: Int? = none,
  normal: RangeView? = none,
  measured_seconds: Int? = none,
  measured_normal: RangeView? = none,
  delay_seconds: Int,
  excess_seconds: Int,
  stale_segment_ids: List<Int>? = none,
}

data Entry {
  commute: DelayedCommute,
  segment: Segment,
  trend: Trend,
  jam_segment_ids: List<Int>,
  incidents: List<Incident>,
  also_delayed: List<DelayedCommute>,
}

// An empty list of delays only means clear roads if nothing is closed or unjudged.
data Bulletin is Json {
  at: Moment,
  delays: List<Entry>,
  closures: List<Closure>,
  unjudged: List<Unjudged>,
}

fn list_delays(edit tx: Tx) -> Bulletin {
  claim if succeeds {
    Clock.now returned result.at and any survey.of_all(_, _) returned found {
      result.at == found.at
        and result.unjudged == found.unjudged
        and is_list_for(result.delays, found)
        and every entry in result.delays { is_looked_up(entry, found) }
    }
  }

  claim if succeeds {
    any survey.of_all(_, _) returned found {
      closures.are_closures_for(result.closures, found.closing, found.commutes)
    }
  }

  claim if succeeds {
    every entry in result.delays {
      every shown in entry.named() { adds_up(shown) }
    }
  }

  found = survey.of_all(edit tx, Clock.now())
  places = places_for(found)
  var entries = List<Entry>()
  for i, place in places {
    // There's an entry for each place so far.
    invariant entries.size == i and every k, entry in entries { presents(entry, places[k], found) }
    invariant every entry in entries { is_looked_up(entry, found) }

    entries.push(entry_for(edit tx, place, found))
  }

  proof presenting_keeps_rules(entries, places, found)
  Bulletin {
    at: found.at,
    delays: entries,
    closures: closures.list(edit tx, found.closing, found.commutes),
    unjudged: found.unjudged,
  }
}

fn places_for(found: Survey) -> List<Place> {
  claim are_places_for(result, found)

  delays = unusual_delays(found)
  jammed = found.judged.values().flat_map(each => each.verdict.jammed_ids) + found.jammed_apart
  links = jam.links_on(found.commutes.map(commute => commute.segment_ids), jammed)
  places = ranking.rank(delays, links)
  prove every delay in delays { jammed.has(delay.culprit_id) } by {
    culprit_is_jammed(delay, found)
  }

  prove every place in places { place.named().all_distinct(delay => delay.commute_id) } by {
    names_none_twice(place, delays)
  }

  prove every place in places {
    every delay in place.named() { delays.has(delay) and place.explains(delay) }
  }

  prove every delay in delays {
    any place in places { place.named().has(delay) }
  }

  places
}

fn unusual_delays(found: Survey) -> List<Delay> {
  claim result.all_distinct(delay => delay.commute_id)
  claim every delay in result { is_real(delay, found) }
  claim every id, each in found.judged {
    if each.verdict.is_unusual {
      any delay in result { delay.commute_id == id }
    }
  }

  var delays = List<Delay>()
  for commute_id, each in found.judged {
    invariant every delay in delays { not _rest.has(delay.commute_id) }

    Verdict { is_unusual, culprit_id, excess_seconds, .. } = each.verdict
    if is_unusual {
      delays.push(Delay { commute_id, culprit_id, excess_seconds })
    }
  }

  delays
}

fn view_of(judged: Judged) -> DelayedCommute {
  claim shows(result, judged)

  time = TimeView.of(judged.now.seconds, judged.normal, judged.silent_ids)
  DelayedCommute {
    id: judged.commute.id,
    name: judged.commute.name,
    seconds: time.seconds,
    normal: time.normal,
    measured_seconds: time.measured_seconds,
    measured_normal: time.measured_normal,
    delay_seconds: judged.verdict.delay_seconds,
    excess_seconds: judged.verdict.excess_seconds,
    stale_segment_ids: time.stale_segment_ids,
  }
}

fn entry_for(edit tx: Tx, place: Place, found: Survey) -> Entry {
  claim if succeeds { presents(result, place, found) }
  claim if succeeds and is_real(place.lead, found) { is_looked_up(result, found) }

  lead = source_of(place.lead, found)
  jam_segment_ids = place.segment_ids.keys().sorted()
  Entry {
    commute: view_of(lead),
    segment: segments.find(edit tx, place.lead.culprit_id),
    trend: trend.between(
      lead.commute.segment_ids, lead.earlier, lead.now, lead.verdict, jam_segment_ids,
    ),
    incidents: incidents.between(edit tx, jam_and_exits(place, found), found.at, found.at),
    jam_segment_ids,
    also_delayed: place.others.map(delay => view_of(source_of(delay, found))),
  }
}

fn jam_and_exits(place: Place, found: Survey) -> List<Int> {
  spec jam_ids = place.segment_ids.keys().sorted()
  claim every id: Int {
    result.has(id)
      == (jam_ids.has(id)
        or any delay in place.named() { is_exit(id, jam_ids, delay.commute_id, found) })
  }

  routes = ([place.lead] + place.others).map(delay => source_of(delay, found).commute.segment_ids)
  jam.with_exits(place.segment_ids.keys().sorted(), routes)
}

fn source_of(delay: Delay, found: Survey) -> read Judged {
  found.judged.get(delay.commute_id) else panic("each delay is a judged commute's")
}

// ## What the list has to be

// No unusual delay is lost. Each entry is one jam, the worst comes first, and no two overlap.
spec fn is_list_for(entries: [Entry], found: Survey) -> Bool {
  (every id, each in found.judged {
    if each.verdict.is_unusual {
      any entry in entries {
        any shown in entry.named() { shown.id == id }
      }
    }
  })
    and (every entry in entries { is_one_jam(entry, found) and names_its_delays(entry, found) })
    and every j, later in entries {
      every i in 0..j {
        comes_before(entries[i].commute, later.commute) and are_apart(entries[i], later)
      }
    }
}

// It has the whole jam around its lead's culprit and no more, and that lead's trend in it.
spec fn is_one_jam(entry: Entry, found: Survey) -> Bool {
  lead = found.judged.get(entry.commute.id) else return false
  has_trend_of(entry, lead)
    and (every id in entry.jam_segment_ids { jammed_in(found).has(id) })
    and any queue: Set<Int> {
      entry.jam_segment_ids == queue.keys().sorted()
        and jam.is_jam_on(lead.verdict.culprit_id, queue, routes_in(found), jammed_in(found))
    }
}

spec fn has_trend_of(entry: Entry, lead: Judged) -> Bool {
  trend.between(
    lead.commute.segment_ids, lead.earlier, lead.now, lead.verdict, entry.jam_segment_ids,
  ) returns _
    and entry.trend == trend.between(
      lead.commute.segment_ids, lead.earlier, lead.now, lead.verdict, entry.jam_segment_ids,
    )
}

// Each is an unusual delay that this jam is to blame for. None is named twice, and the worst leads.
spec fn names_its_delays(entry: Entry, found: Survey) -> Bool {
  every j, shown in entry.named() {
    found.judged.get(shown.id) is some(judged)
      and shows(shown, judged)
      and judged.verdict.is_unusual
      and entry.jam_segment_ids.has(judged.verdict.culprit_id)
      and every i in 0..j {
        comes_before(entry.named()[i], shown) and entry.named()[i].id != shown.id
      }
  }
}

// Its segment is the one that was found for its lead's culprit, and its incidents are those that
// were found on its jam, or just beyond it.
spec fn is_looked_up(entry: Entry, found: Survey) -> Bool {
  found.judged.get(entry.commute.id) is some(lead)
    and (any segments.find(_, id) returned segment {
      id == lead.verdict.culprit_id and segment == entry.segment
    })
    and any incidents.between(_, ids, start, end) returned known {
      (every id: Int { ids.has(id) == is_in_or_just_beyond(id, entry, found) })
        and start == found.at
        and end == found.at
        and known == entry.incidents
    }
}

spec fn is_in_or_just_beyond(segment_id: Int, entry: Entry, found: Survey) -> Bool {
  entry.jam_segment_ids.has(segment_id)
    or any shown in entry.named() { is_exit(segment_id, entry.jam_segment_ids, shown.id, found) }
}

spec fn is_exit(segment_id: Int, jam_ids: [Int], commute_id: Int, found: Survey) -> Bool {
  found.judged.get(commute_id) is some(judged)
    and jam.follows(segment_id, jam_ids, judged.commute.segment_ids)
}

// They share no segment, and no commute.
spec fn are_apart(one: Entry, other: Entry) -> Bool {
  (every id in other.jam_segment_ids { not one.jam_segment_ids.has(id) })
    and every here in one.named() {
      every there in other.named() { here.id != there.id }
    }
}

spec fn comes_before(one: DelayedCommute, other: DelayedCommute) -> Bool {
  one.excess_seconds > other.excess_seconds
    or (one.excess_seconds == other.excess_seconds and one.id < other.id)
}

spec fn shows(shown: DelayedCommute, judged: Judged) -> Bool {
  shown.id == judged.commute.id
    and shown.name == judged.commute.name
    and is_labeled_for(shown, judged)
    and (shown.seconds else shown.measured_seconds) == judged.now.seconds
    and (shown.normal else shown.measured_normal) is some(usual)
    and usual.low_seconds == judged.normal.low
    and usual.typical_seconds == judged.normal.typical
    and usual.high_seconds == judged.normal.high
    and shown.delay_seconds == judged.verdict.delay_seconds
    and shown.excess_seconds == judged.verdict.excess_seconds
}

// Part of a commute's time is never shown as the whole.
spec fn is_labeled_for(shown: DelayedCommute, judged: Judged) -> Bool {
  if judged.silent_ids.is_empty() {
    shown.measured_seconds is none
      and shown.measured_normal is none
      and shown.stale_segment_ids is none
  } else {
    shown.seconds is none and shown.normal is none and shown.stale_segment_ids == judged.silent_ids
  }
}

// A listener can do the sum.
spec fn adds_up(shown: DelayedCommute) -> Bool {
  (shown.seconds else shown.measured_seconds) is some(seconds)
    and (shown.normal else shown.measured_normal) is some(usual)
    and seconds - usual.typical_seconds == shown.delay_seconds
    and seconds - usual.high_seconds == shown.excess_seconds
}

spec fn Entry.named(self) -> [DelayedCommute] { [@commute] + @also_delayed }

spec fn routes_in(found: Survey) -> [List<Int>] {
  found.commutes.map(commute => commute.segment_ids)
}

spec fn jammed_in(found: Survey) -> [Int] {
  found.judged.values().flat_map(each => each.verdict.jammed_ids) + found.jammed_apart
}
