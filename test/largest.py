#!/usr/bin/env python3
"""Runs the built server at its limits: 200 commutes of 50 segments, all jammed, and full batches."""
import http.client
import json
import os
import subprocess
import sys
import time
from concurrent.futures import ThreadPoolExecutor
from datetime import datetime, timedelta, timezone

COMMUTES, ROUTE_SIZE, HISTORY_DAYS = 200, 50, 56
TOKEN = "the-admin-token-for-tests"


def call(method, path, body=None, status=None):
    connection = http.client.HTTPConnection("127.0.0.1", int(os.environ["PORT"]), timeout=120)
    headers = {"Authorization": f"Bearer {TOKEN}", "Content-Type": "application/json"}
    connection.request(method, path, None if body is None else json.dumps(body), headers)
    reply = connection.getresponse()
    text = reply.read()
    connection.close()
    assert (reply.status == status if status else reply.status < 300), (method, path, reply.status, text)
    return json.loads(text) if text else None


def wait_until_up(server):
    for _ in range(600):
        assert server.poll() is None, "the server has ended"
        try:
            return call("GET", "/segments")
        except ConnectionError:
            time.sleep(0.1)
    raise AssertionError("the server didn't start")


def timed(label, work):
    began = time.monotonic()
    result = work()
    print(f"{label}: {time.monotonic() - began:.1f} s", flush=True)
    return result


def list_and_seconds():
    began = time.monotonic()
    return call("GET", "/delays"), time.monotonic() - began


def upload(segments, at, seconds):
    readings = [{"segment_id": id, "observed_at": at.isoformat(), "seconds": seconds} for id in segments]
    assert call("POST", "/readings", {"readings": readings}) == {"saved": len(segments)}


def run(pool):
    add_segment = lambda number: call("POST", "/segments", {"name": f"Segment {number}"})["id"]
    segments = timed("segments", lambda: list(pool.map(add_segment, range(COMMUTES * ROUTE_SIZE))))
    routes = [segments[i : i + ROUTE_SIZE] for i in range(0, len(segments), ROUTE_SIZE)]
    for number, route in enumerate(routes):
        call("POST", "/commutes", {"name": f"Commute {number}", "segment_ids": route})

    # One reading covers each past journey, for as long as the rest of this takes under nine minutes.
    now = datetime.now(timezone.utc)
    past = [now - timedelta(days=days) for days in range(1, HISTORY_DAYS + 1)]
    timed("history", lambda: list(pool.map(lambda at: upload(segments, at, 1), past)))
    upload(segments, now, 10)

    # That was a full batch, so one more reading is refused.
    reading = {"segment_id": segments[0], "observed_at": now.isoformat(), "seconds": 999}
    call("POST", "/readings", {"readings": [reading] * (len(segments) + 1)}, status=400)

    bulletin = timed("the list", lambda: call("GET", "/delays"))
    assert bulletin["unjudged"] == [] and len(bulletin["delays"]) == COMMUTES
    for entry, route in zip(bulletin["delays"], routes):
        assert entry["commute"]["seconds"] == 500 and entry["commute"]["delay_seconds"] == 450
        assert entry["jam_segment_ids"] == sorted(route)

    # The list is of whichever day this runs on, so ask for the range of each day in the past week too.
    kinds = ["monday_to_thursday"] * 4 + ["friday", "saturday", "sunday_or_holiday"]
    for at in past[:7]:
        departure = at + timedelta(seconds=1)
        normal = call("GET", f"/commutes/1/normal?departure={departure:%Y-%m-%dT%H:%M:%SZ}")
        alike = [day for day in past if day < at and kinds[day.weekday()] == kinds[at.weekday()]]
        assert normal["kind_of_day"] == kinds[at.weekday()] and len(normal["days"]) == len(alike)

    # Join every commute to the next, so that the whole city is one jam.
    for number in range(1, COMMUTES):
        route = [routes[number - 1][1]] + routes[number][1:]
        call("PUT", f"/commutes/{number + 1}", {"name": f"Commute {number}", "segment_ids": route})

    bulletins = timed("four lists", lambda: list(pool.map(lambda _: call("GET", "/delays"), range(4))))
    for bulletin in bulletins:
        assert [len(entry["also_delayed"]) for entry in bulletin["delays"]] == [COMMUTES - 1]
    assert len(call("GET", "/commutes?limit=200")["items"]) == COMMUTES

    # Endless roadworks leave all but the first commute unjudged. That's the slowest way, since each
    # one's snapshots are read twice. The rest of their segments stay in the jam.
    dug_up = [route[-1] for route in routes[1:]]
    roadworks = {"description": "Roadworks", "starts_at": "2000-01-01T00:00:00Z"}
    judged, seconds_before = list_and_seconds()
    incidents = [call("POST", "/incidents", {**roadworks, "segment_id": id})["id"] for id in dug_up]
    bulletin, seconds = list_and_seconds()
    print(f"the list, nearly all unjudged: {seconds:.1f} s", flush=True)
    assert len(bulletin["unjudged"]) == COMMUTES - 1
    still_jammed = sorted(set(judged["delays"][0]["jam_segment_ids"]) - set(dug_up))
    assert [entry["jam_segment_ids"] for entry in bulletin["delays"]] == [still_jammed]

    # The machine's speed can change during a run, so the judged list is timed on both sides.
    for id in incidents:
        call("DELETE", f"/incidents/{id}")
    _, seconds_after = list_and_seconds()
    assert seconds < 3 * max(seconds_before, seconds_after), (seconds_before, seconds, seconds_after)

    usual_seconds = max(seconds_before, seconds_after)
    go_dark(routes, usual_seconds)
    if "--closures" in sys.argv:
        close_roads(pool, routes, now, usual_seconds)


def go_dark(routes, usual_seconds):
    # Every commute gets a silent segment in the middle of its queue.
    for number, route in enumerate(routes):
        route[25] = call("POST", "/segments", {"name": f"Silent {number}"})["id"]
        call("PUT", f"/commutes/{number + 1}", {"name": f"Commute {number}", "segment_ids": route})
    bulletin, seconds = list_and_seconds()
    print(f"the list, with a silent segment on each: {seconds:.1f} s", flush=True)
    assert bulletin["unjudged"] == [] and len(bulletin["delays"]) == COMMUTES
    for entry, route in zip(bulletin["delays"], routes):
        assert entry["commute"]["measured_seconds"] == 490 and "seconds" not in entry["commute"]
        assert entry["jam_segment_ids"] == sorted(route)
    assert seconds < 2 * usual_seconds, (seconds, usual_seconds)


def close_roads(pool, routes, now, usual_seconds):
    # Close two segments in every three, which makes thousands of closures, and then the rest.
    flood = {"description": "Flood", "starts_at": now.isoformat(), "closed": True}
    for remainders, size, step in [((0, 1), 2, 3), ((2,), ROUTE_SIZE, ROUTE_SIZE)]:
        ids = [id for route in routes for at, id in enumerate(route) if at % 3 in remainders]
        list(pool.map(lambda id: call("POST", "/incidents", {**flood, "segment_id": id}), ids))
        bulletin, seconds = list_and_seconds()
        print(f"the list, with {len(bulletin['closures'])} closures: {seconds:.1f} s", flush=True)
        runs = sorted(sorted(route[at : at + size]) for route in routes for at in range(0, ROUTE_SIZE, step))
        assert [[each["id"] for each in closure["segments"]] for closure in bulletin["closures"]] == runs
        assert [each["reason"] for each in bulletin["unjudged"]] == ["closed"] * COMMUTES
        assert seconds < 2 * usual_seconds, (seconds, usual_seconds)
    assert call("GET", "/commutes/1/now")["closed_segment_ids"] == routes[0]


settings = {**os.environ, "ADMIN_TOKEN": TOKEN, "TIME_ZONE": "UTC"}
with open("server.log", "w") as log:
    server = subprocess.Popen([os.environ["PROGRAM"]], env=settings, stderr=log)
    try:
        wait_until_up(server)
        with ThreadPoolExecutor(4) as pool:
            run(pool)
    finally:
        server.terminate()
        server.wait()
