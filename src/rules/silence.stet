// Says which segments are silent. One is silent while it's closed, has no current reading, or its
// latest was taken while it was closed. No earlier reading stands in. Replies call these "stale".
import ./incident { Incident }
import ./reading { Reading }
import ./snapshot { Snapshot }

// One moment, and the incidents that closed a segment at any time when a reading that's current
// then could have been taken.
pub type Conditions {
  pub readonly at: Moment,
  pub readonly incidents: List<Incident>,
  by_segment: Map<Int, List<Incident>>,  // since a city may have thousands
}
  claim every each in @incidents {
    @by_segment.get(each.segment_id) is some(own) and own.has(each)
  }
  claim every _, own in @by_segment {
    every each in own { @incidents.has(each) }
  }

pub fn Conditions.of(at: Moment, incidents: [Incident]) -> Conditions {
  claim result.at == at and result.incidents == incidents

  Conditions { at, incidents, by_segment: incidents.group_by(each => each.segment_id) }
}

// Returns the snapshot of the route's segments that aren't silent. `latest` has the latest reading
// of each that has any.
pub fn Conditions.measured_part(self, route: [Int], latest: [Reading]) -> Snapshot {
  claim result.is_part_of(route, @at)
  claim every each in result.readings { latest.has(each) and @is_from_open_road(each) }
  claim every id in route {
    result.has(id) == any each in latest {
      reading.is_usable(each, id, @at) and @is_from_open_road(each)
    }
  }

  Snapshot.of(route, @at, latest.filter(each => @is_from_open_road(each)))
}

// A closed road's sensor says nothing about traffic, even once the road has reopened.
pub fn Conditions.is_from_open_road(self, taken: Reading) -> Bool {
  claim result == every each in @incidents {
    not closes(each, taken.segment_id, @at)
      and not closes(each, taken.segment_id, taken.observed_at)
  }

  not @is_closed(taken.segment_id) and not @was_closed(taken.segment_id, taken.observed_at)
}

pub fn Conditions.is_closed(self, segment_id: Int) -> Bool {
  claim result == any each in @incidents { closes(each, segment_id, @at) }

  @was_closed(segment_id, @at)
}

// Returns the incidents that close a segment at this moment.
pub fn Conditions.closing(self) -> List<Incident> {
  claim result == @incidents.filter(each => closes(each, each.segment_id, @at))

  @incidents.filter(each => each.closed and each.affects(each.segment_id, @at, @at))
}

fn Conditions.was_closed(self, segment_id: Int, moment: Moment) -> Bool {
  claim result == any each in @incidents { closes(each, segment_id, moment) }

  own = @by_segment.get(segment_id) else return false
  own.any(each => each.closed and each.affects(segment_id, moment, moment))
}

pub spec fn closes(known: Incident, segment_id: Int, moment: Moment) -> Bool {
  known.closed
    and known.segment_id == segment_id
    and known.starts_at <= moment
    and if known.ends_at is some(reopened) { moment < reopened }
}
