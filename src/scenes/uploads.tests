// Feeders' batches of readings.
import json
import tasks
import server/scenarios
import ../rules/reading { Reading }
import ./helpers {
  add_segment, admin, hire, raw_batch, reading_of, saved_seconds, upload_as, with_server,
}

with scenarios

test "a feeder uploads readings, and the last one for a moment is kept" {
  with_server(() => {
    (feeder, bridge) = (hire(:feeder), add_segment("Bridge"))
    batch = [
      reading_of(bridge, "2027-03-01 08:00", 60),
      reading_of(bridge, "2027-03-01 08:05", 70),
      reading_of(bridge, "2027-03-01 08:05", 75),
    ]
    expect upload_as(hire(:producer), batch).status() == 403
    expect upload_as(feeder, batch).int_at("saved") == 2
    expect upload_as(feeder, [reading_of(bridge, "2027-03-01 08:00", 65)]).int_at("saved") == 1
    expect upload_as(feeder, []).int_at("saved") == 0
    expect saved_seconds() == ["65", "75"]
  })
}

test "one bad reading refuses its whole batch, and is named" {
  with_server(() => {
    bridge = add_segment("Bridge")
    good = reading_of(bridge, "2027-03-01 09:01", 60)

    early = upload_as(admin(), [good, reading_of(bridge, "2027-03-01 09:02", 60)])
    expect early.status() == 400 and early.text_at("field") == "readings[1].observed_at"

    lost = upload_as(admin(), [good, reading_of(bridge + 1, "2027-03-01 08:00", 60)])
    expect lost.status() == 400 and lost.text_at("field") == "readings[1].segment_id"

    for seconds in ["0", "-5", "86401", "1.5"] {
      expect admin().post("/readings", raw_batch(json.encode(good.observed_at), seconds)).status()
        == 400
    }

    expect saved_seconds().is_empty()
  })
}

test "a reading may be a minute ahead of the server's clock, and no more" {
  with_server(() => {
    bridge = add_segment("Bridge")
    for (ahead, status) in [(60s, 200), (61s, 400)] {
      sent = Reading { segment_id: bridge, observed_at: Clock.now() + ahead, seconds: 60 }
      expect upload_as(admin(), [sent]).status() == status
    }
  })
}

test "when two feeders upload the same moments at once, one batch wins whole" {
  with_server(() => {
    (feeders, bridge) = ([hire(:feeder), hire(:feeder)], add_segment("Bridge"))
    batches = [
      [reading_of(bridge, "2027-03-01 08:00", 60), reading_of(bridge, "2027-03-01 08:05", 60)],
      [reading_of(bridge, "2027-03-01 08:05", 90), reading_of(bridge, "2027-03-01 08:00", 90)],
    ]
    expect tasks.map_index(2, i => upload_as(feeders[i], batches[i]).status()) == [200, 200]
    expect saved_seconds() == ["60", "60"] or saved_seconds() == ["90", "90"]
  })
}
