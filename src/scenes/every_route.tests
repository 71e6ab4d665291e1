// These searches find each route by themselves, including any that's added later.
import server/access_test { Customer }
import server/request_search
import server/scenarios
import ./helpers {
  admin, commute_body, hire, incident_body, last_week, named, reading_of, upload_as, utc,
  with_server,
}

with scenarios

// Sends each kind of write once, for the searches below to copy.
fn set_up_station(name: Str) -> Customer {
  (producer, feeder, reporter) = (hire(:producer), hire(:feeder), hire(:reporter))
  bridge = producer.post("/segments", named(name)).int_at("id")
  commute = producer.post("/commutes", commute_body(name, [bridge])).int_at("id")
  _ = producer.put("/commutes/{commute}", commute_body(name, [bridge]))
  _ = producer.put("/holidays/2027-01-18", named(name))
  crash = incident_body(bridge, "2027-03-01 08:00")
  _ = producer.put("/incidents/{producer.post("/incidents", crash).int_at("id")}", crash)
  shut = incident_body(bridge, "2027-03-01 08:00", "2027-03-01 08:30", closed: true)
  _ = producer.put("/incidents/{producer.post("/incidents", shut).int_at("id")}", shut)

  past = last_week.map(date => reading_of(bridge, "{date} 08:59", 300))
  _ = upload_as(feeder, past + [reading_of(bridge, "2027-03-01 08:59", 900)])
  _ = reporter.get("/commutes/{commute}/journey?departure={utc("2027-02-26 09:00")}")
  _ = reporter.get("/commutes/{commute}/normal?departure={utc("2027-03-01 09:00")}")

  Customer {
    people: [producer, feeder, reporter],
    staff: [admin()],
    staff_only: ["/accounts/*"],
    refused: [
      (producer, "POST /readings"),
      (feeder, "POST PUT DELETE /* except /readings"),
      (reporter, "POST PUT DELETE /*"),
    ],
  }
}

test "each role is refused the routes that aren't its own" {
  set_time_limit(5m)
  access_test.run(with_server, set_up_station, [:shared("/*")])
}

test "no sequence of requests gets a 500" (seed: request_search.Seed) {
  set_time_limit(5m)
  request_search.run(with_server, seed, set_up_station)
}
