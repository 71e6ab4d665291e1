// Past journeys, as /journey rebuilds them.
import server/scenarios
import ./helpers { add_commute, add_segment, journey_at, reading_of, upload, with_server }

with scenarios

test "a past journey meets each segment as it was when the driver got there" {
  with_server(() => {
    (bridge, tunnel) = (add_segment("Bridge"), add_segment("Tunnel"))
    id = add_commute("Inbound", [bridge, tunnel])
    upload([
      reading_of(bridge, "2027-03-01 07:58", 600),
      reading_of(bridge, "2027-03-01 08:01", 999),
      reading_of(tunnel, "2027-03-01 08:00", 100),
      reading_of(tunnel, "2027-03-01 08:10", 400),
      reading_of(tunnel, "2027-03-01 08:11", 999),
    ])

    trip = journey_at(id, "2027-03-01 08:00")
    expect trip.int_at("seconds") == 1000 and trip.int_at("segments.size") == 2
    expect trip.int_at("segments.0.seconds") == 600 and trip.int_at("segments.1.seconds") == 400
    expect trip.text_at("segments.0.observed_at") == "2027-03-01T07:58:00.000Z"
    expect trip.text_at("segments.1.entered_at") == "2027-03-01T08:10:00.000Z"
    expect trip.text_at("arrival") == "2027-03-01T08:16:40.000Z"
  })
}

test "a journey isn't rebuilt across a gap in the readings, or before it's over" {
  with_server(() => {
    (bridge, tunnel) = (add_segment("Bridge"), add_segment("Tunnel"))
    id = add_commute("Inbound", [bridge, tunnel])
    for at in ["2027-03-01 08:00", "2027-03-01 08:55"] {
      upload([reading_of(bridge, at, 300), reading_of(tunnel, at, 300)])
    }

    expect journey_at(id, "2027-03-01 08:05").int_at("seconds") == 600
    expect journey_at(id, "2027-03-01 08:06").contains("segment 2 had no current reading")
    expect journey_at(id, "2027-03-01 07:59").contains("segment 1 had no current reading")
    expect journey_at(id, "0000-01-01 00:00").text_at("code") == "no_reading"
    expect journey_at(id, "2027-03-01 08:55").text_at("code") == "not_over"
    expect journey_at(id, "9999-12-31 23:59").text_at("code") == "not_over"
    expect journey_at(id + 1, "2027-03-01 08:00").status() == 404
  })
}
