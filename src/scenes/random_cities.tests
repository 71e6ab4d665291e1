// The server's replies in random cities, which are mostly held against a plain model's.
import json
import time
import server/scenarios { move_clock }
import ../cities { Kind }
import ../model { City }
import ../rules/reading { Reading }
import ./helpers {
  add_commute, add_holiday, add_segment, admin, expect_figures_to_agree, ids_in, normal_at,
  normal_page, now_page, places, texts_in, time_in, unjudged, upload, utc, with_server,
}

with scenarios

fn model_time(seconds: Int) -> Moment { utc("{time.date(Clock.now())} 00:00") + seconds * 1s }

fn enter_city(city: City) {
  move_clock(city.weekday * 24h)
  for number in 1..=city.last_segment() { expect add_segment("Segment {number}") == number }
  for index, route in city.routes { expect add_commute("Commute {index}", route) == index + 1 }
  for day in city.holidays {
    date = time.date(model_time(day * 86_400))
    add_holiday("{date}")
  }

  for crash in city.crashes {
    body = json.object()
      .put("segment_id", crash.segment)
      .put("description", "Crash")
      .put("starts_at", model_time(crash.start))
      .put("ends_at", model_time(crash.end))
      .put("closed", crash.closes)
    expect admin().post("/incidents", body.finish()).status() == 201
  }

  upload_measurements(city.measurements)
}

fn upload_measurements(batch: [model.Measurement]) {
  upload(batch.map(each => {
    Reading { segment_id: each.segment, observed_at: model_time(each.at), seconds: each.seconds }
  }))
}

// Plays the scene in each city of this kind.
fn in_each_city(kind: Kind, scene: fn(City) fails json.Error) {
  city = kind.city(each(0..kind.count))
  with_server(() => {
    enter_city(city)
    scene(city)
  })
}

// Words the reply as the model does.
fn lines_of(list: json.Doc) -> List<Text> {
  var lines = List<Text>()
  for entry in list.at("delays").items() {
    lead = entry.at("commute")
    var sharing: List<Int> = [lead.at("id").int()]
    for other in entry.at("also_delayed").items() { sharing.push(other.at("id").int()) }
    (taken, delay) = (time_in(lead), lead.at("delay_seconds").int())
    culprit = entry.at("segment").at("id").int()
    jam = entry.at("jam_segment_ids").items().map(id => id.int())
    trend = entry.at("trend").text()
    causes = ids_in(entry.at("incidents"))
    lines.push("{sharing} at {culprit} in {jam} by {causes}: {taken}, {delay} s late, {trend}")
  }

  for each in list.at("unjudged").items() {
    lines.push("{each.at("id").int()} {each.at("reason").text()}")
  }

  lines
}

fn expect_replies_for(city: City) {
  list = json.parse(admin().get("/delays").body)
  expect lines_of(list) == city.expected_lines()
  for entry in list.at("delays").items() {
    expect_figures_to_agree(entry.at("commute"))
    for other in entry.at("also_delayed").items() { expect_figures_to_agree(other) }
  }

  expect city.expected_closures() == list.at("closures").items().map(each => {
    (ids_in(each.at("segments")), ids_in(each.at("incidents")), ids_in(each.at("commutes")))
  })

  nine = "{time.date(Clock.now())} 09:00"
  for index, route in city.routes {
    id = index + 1
    expect now_page(id) == city.expected_now(route)
    (page, days) = city.expected_normal(route)
    expect normal_page(id, nine) == page
    if days is some(seconds) {
      expect texts_in(normal_at(id, nine), "days", "seconds") == seconds.map(each => "{each}")
    }
  }
}

// Returns the list and each commute's /now, from just after the time that they begin with.
fn current_pages(city: City) -> List<Text> {
  paths = List.filled_by(city.routes.size, i => "/commutes/{i + 1}/now") + ["/delays"]
  paths.map(path => {
    page = admin().get(path)
    "{page.body.strip_prefix(`{"at":` + page.json_at("at")) else panic("`at` comes first")}"
  })
}

test "the replies agree with a plain model, in each kind of city" {
  set_time_limit(15m)

  // These have tests of their own below.
  others: List<Kind> = [:blackout, :reopening, :routine, :late_routine]
  in_each_city(each(Kind.all.filter(kind => not others.has(kind))), expect_replies_for)
}

test "the replies agree with a plain model where roads are dark or closed, whatever those report" {
  set_time_limit(5m)
  in_each_city(:blackout, city => {
    expect_replies_for(city)
    before = current_pages(city)
    upload_measurements(cities.noise(city))
    expect current_pages(city) == before
  })
}

test "what was read during a closure changes nothing, wherever roads have reopened" {
  set_time_limit(5m)
  in_each_city(:reopening, city => {
    before = current_pages(city)
    upload_measurements(cities.noise_in_closures(city))
    expect current_pages(city) == before
    expect_replies_for(city)
  })
}

// These two don't ask the model, which would share a mistake in the rules.
test "on a day like most others every commute is usual, whatever its feeds are like" {
  set_time_limit(5m)
  in_each_city(:routine, _ => { expect places().is_empty() and unjudged().is_empty() })
}

test "on a day like most others nothing is listed, whichever uploads are late" {
  set_time_limit(5m)
  in_each_city(:late_routine, _ => { expect places().is_empty() })
}
