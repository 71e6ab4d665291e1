// Carries what's proved of the ranked places over to the entries of the reply.
part of delays

spec fn is_real(delay: Delay, found: Survey) -> Bool {
  found.judged.get(delay.commute_id) is some(judged)
    and judged.verdict.is_unusual
    and delay.culprit_id == judged.verdict.culprit_id
    and delay.excess_seconds == judged.verdict.excess_seconds
}

spec fn are_places_for(places: [Place], found: Survey) -> Bool {
  (every id, each in found.judged {
    if each.verdict.is_unusual {
      any place in places {
        any delay in place.named() { delay.commute_id == id }
      }
    }
  })
    and (every place in places { is_place_for(place, found) })
    and every j, later in places {
      every i in 0..j {
        ranking.may_precede(places[i].lead, later.lead)
          and every id in later.segment_ids { not places[i].segment_ids.has(id) }
      }
    }
}

spec fn is_place_for(place: Place, found: Survey) -> Bool {
  jam.is_jam_on(place.lead.culprit_id, place.segment_ids, routes_in(found), jammed_in(found))
    and (every id in place.segment_ids { jammed_in(found).has(id) })
    and (every delay in place.named() { is_real(delay, found) and place.explains(delay) })
    and place.named().all_distinct(delay => delay.commute_id)
    and ranking.is_in_order(place.named())
}

spec fn presents(entry: Entry, place: Place, found: Survey) -> Bool {
  entry.jam_segment_ids == place.segment_ids.keys().sorted()
    and found.judged.get(place.lead.commute_id) is some(lead)
    and has_trend_of(entry, lead)
    and entry.named().size == place.named().size
    and every i, delay in place.named() {
      found.judged.get(delay.commute_id) is some(judged) and shows(entry.named()[i], judged)
    }
}

proof fn presenting_keeps_rules(entries: [Entry], places: [Place], found: Survey) {
  require are_places_for(places, found), entries.size == places.size
  require every k, entry in entries { presents(entry, places[k], found) }
  claim is_list_for(entries, found)

  prove every k, entry in entries {
    is_one_jam(entry, found) and names_its_delays(entry, found)
  } by {
    presents_one_place(entry, places[k], found)
  }

  prove every k, entry in entries { mirrors(entry, places[k]) } by {
    presents_one_place(entry, places[k], found)
  }

  prove every j, later in entries {
    every i in 0..j { are_apart(entries[i], later) }
  }

  prove every j, later in entries {
    every i in 0..j { comes_before(entries[i].commute, later.commute) }
  }
}

spec fn mirrors(entry: Entry, place: Place) -> Bool {
  (every id: Int { entry.jam_segment_ids.has(id) == place.segment_ids.has(id) })
    and entry.named().size == place.named().size
    and every i, delay in place.named() {
      entry.named()[i].id == delay.commute_id
        and entry.named()[i].excess_seconds == delay.excess_seconds
    }
}

proof fn presents_one_place(entry: Entry, place: Place, found: Survey) {
  require is_place_for(place, found), presents(entry, place, found)
  claim mirrors(entry, place)
  claim is_one_jam(entry, found)
  claim names_its_delays(entry, found)
}

proof fn culprit_is_jammed(delay: Delay, found: Survey) {
  require is_real(delay, found)
  claim jammed_in(found).has(delay.culprit_id)
}

proof fn names_none_twice(place: Place, delays: [Delay]) {
  spec own = delays.filter(delay => place.explains(delay))

  require delays.all_distinct(delay => delay.commute_id), is_permutation(place.named(), own)

  claim place.named().all_distinct(delay => delay.commute_id)
}
