// Closed roads on the list, and the commutes that drive them.
import server/scenarios
import ../rules/reading { Seconds }
import ./helpers {
  add_coast, add_commute, add_incident, add_road, add_segment, admin, close, closures, now_page,
  places, unjudged, with_server,
}

with scenarios

test "a commute that drives a closed segment has no time, whatever its sensors say" {
  with_server(() => {
    h = add_road("H", 100)
    _ = add_commute("Hill", [h])
    (b_now, d_now): (Seconds, Seconds?) = each((100, some(100)), (5000, some(100)), (100, none))
    (a, b, c, d) = add_coast([700, b_now, 100, d_now])
    _ = add_commute("Inner", [c, d])
    _ = add_commute("West", [add_road("W", 100), a])
    for id in [h, c, b] { close(id, "2027-03-01 08:30") }

    expect unjudged() == ["Hill closed", "Coast closed", "Inner closed"]
    expect now_page(2) == "closed at {[b, c]}"
    expect places() == ["West 600 at A: A"]
    driven: List<Text> = ["B C by [2, 3] on Coast Inner", "H by [1] on Hill"]
    expect closures() == driven
    expect admin().get("/delays").json_at("closures.1")
      == `{"segments":[{"id":1,"name":"H"}],`
        + `"incidents":[{"id":1,"segment_id":1,"description":"Crash",`
        + `"starts_at":"2027-03-01T08:30:00.000Z","closed":true}],"commutes":[{"id":1,"name":"Hill"}]}`

    close(add_segment("Lane"), "2027-03-01 08:30")
    expect closures() == driven + ["Lane by [4] on none"]
  })
}

test "a closure runs across commutes, and names just the incidents that close it now" {
  with_server(() => {
    (a, b, c) = (add_segment("A"), add_segment("B"), add_segment("C"))
    (d, e, open) = (add_segment("D"), add_segment("E"), add_segment("Open"))
    _ = add_commute("North", [e, c, open, d])
    _ = add_commute("South", [b, open, c, a])
    for id in [e, d, c, b, a, c] { close(id, "2027-03-01 08:30") }
    close(c, "2027-03-01 08:00", "2027-03-01 08:55")
    close(c, "2027-03-01 10:00")
    for id in [c, open] { _ = add_incident(id, "2027-03-01 08:30") }

    expect closures()
      == ["A C E by [1, 3, 5, 6] on North South", "B by [4] on South", "D by [2] on North"]
    expect now_page(1) == "closed at {[e, c, d]}"
  })
}
