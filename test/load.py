#!/usr/bin/env python3
"""Fills the built server with 1,000 recruits, and then makes the changes that rebook them all.

By default the desk has 12 steps. With --largest it's at every limit: 200 steps with places on each of
730 days, and 40 steps for each recruit, nearly all of which have 10 needs. Other desks follow, each on a
new server, with the requests that cost the most.
"""
import collections, datetime, http.client, json, os, random, subprocess, sys, tempfile, time, uuid

LARGEST = "--largest" in sys.argv
LONGEST_NAME = "\U00020bb7" * 200
TOKEN = "0123456789abcdef0123"
TODAY = datetime.datetime.now(datetime.timezone.utc).date()
slowest = collections.defaultdict(float)


def send(method, path, body, key):
    connection = http.client.HTTPConnection("127.0.0.1", int(os.environ["PORT"]))
    headers = {"authorization": f"Bearer {TOKEN}", "content-type": "application/json"}
    if method != "GET":
        headers["idempotency-key"] = key
    connection.request(method, path, body and json.dumps(body), headers)
    reply = connection.getresponse()
    text = reply.read()
    connection.close()
    return reply.status, text


# Every write is sent twice, as if its reply had been lost, and has to get the same one again.
def call(label, method, path, body=None, status=200):
    key, began = str(uuid.uuid4()), time.monotonic()
    got, text = send(method, path, body, key)
    slowest[label] = max(slowest[label], time.monotonic() - began)
    assert got == status, (label, got, text[:300])
    if method != "GET":
        got_again, text_again = send(method, path, body, key)
        assert (got_again, text_again) == (got, text), (label, got_again, text_again[:300])
    return json.loads(text) if text else None


def name(i):
    return f"step-{i}".rjust(40 if LARGEST else 0, "x")


def define(i, extra_days=0):
    if LARGEST:
        needs, passport = range(max(0, i - 13), max(0, i - 3)), ["kept", "shown", "not_needed"][i % 3]
    else:
        needs, passport = [0] if i > 5 else [], "kept" if i > 7 else "not_needed"
    call("define a step", "PUT", f"/steps/{name(i)}", {
        "needs": [name(need) for need in needs],
        "result_days": 1 + i % 3 + extra_days,
        "valid_days": 400 if LARGEST else 90,
        "passport": passport,
    })


def define_same_day(i, needs):
    body = {"needs": [name(need) for need in needs], "result_days": 0}
    call("define a step", "PUT", f"/steps/{name(i)}", body)


# It starts two days ahead, so that a run can cross midnight.
def set_places(i, places):
    slots = [{"on": str(TODAY + datetime.timedelta(n)), "places": places} for n in range(2, 731)]
    return call("set places", "PUT", f"/steps/{name(i)}/slots", {"slots": slots})


def every(kind):
    items, cursor = [], ""
    while cursor is not None:
        page = call(f"list {kind}", "GET", f"/{kind}?limit=200&from={cursor}")
        items += page[kind]
        cursor = page["next"]
    return items


def once_queue_is_empty():
    deadline = time.monotonic() + 120
    while any(r["held_up_by"]["reason"] == "queued" for r in every("recruits")):
        assert time.monotonic() < deadline, "the queue is stuck"
        time.sleep(0.5)
    return every("recruits")


def full_desk():
    random.seed(1)
    for i in range(200 if LARGEST else 12):
        define(i)
        set_places(i, 8)

    for _ in range(1000):
        steps = range(40) if LARGEST else random.sample(range(12), random.randint(2, 9))
        body = {"name": LONGEST_NAME, "requires": [name(i) for i in steps]}
        hired = call("hire", "POST", "/recruits", body, 201)
        assert hired["status"] == "scheduled"
        others = [change for change in hired["changes"] if change["id"] != hired["id"]]
        assert all(change["departure"] == change["departure_was"] for change in others)
    assert call("hire", "POST", "/recruits", body, 409)["error"] == "too_many_recruits"
    call("rebook", "POST", f"/recruits/{hired['id']}/rebook")
    call("set a list", "PUT", f"/recruits/{hired['id']}/requires", {"requires": [name(1)]})
    call("set a list", "PUT", f"/recruits/{hired['id']}/requires", {"requires": body["requires"]})
    document = {"step": name(2), "ready_on": str(TODAY)}
    call("record a document", "POST", f"/recruits/{hired['id']}/documents", document, 201)

    for i in [18 if LARGEST else 9, 0]:
        define(i, extra_days=5)
        assert all(r["status"] == "scheduled" for r in once_queue_is_empty())
        set_places(i, 0)
        waiting = [r["id"] for r in once_queue_is_empty() if r["status"] == "waiting"]
        assert waiting
        for notice in every("notices"):
            call("delete a notice", "DELETE", f"/notices/{notice['notice']}", status=204)

        # Everyone who gets a departure is told of it once, by the reply or by a notice.
        changes = set_places(i, 9)["changes"]
        departures = {r["id"]: r["departure"] for r in once_queue_is_empty() if r["status"] == "scheduled"}
        assert len(departures) == 1000
        notices = every("notices")
        told = [(change["id"], change["departure"]) for change in changes + notices]
        assert sorted(told) == [(id, departures[id]) for id in sorted(waiting)]

    # Only the largest desk has too much work for one request, and leaves some to the job.
    if LARGEST:
        assert len(notices) > 200
        call("remove a recruit", "DELETE", f"/recruits/{notices[0]['id']}")
        assert every("notices") == notices[1:]


# One edit makes everyone need all 200 steps, and the next undoes it.
def too_many_steps():
    define_same_day(0, [])
    set_places(0, 8)
    for _ in range(1000):
        call("hire", "POST", "/recruits", {"name": "Ann", "requires": [name(0)]}, 201)
    for i in range(1, 200):
        define_same_day(i, [i - 1] if i > 1 else [])
        set_places(i, 8)

    define_same_day(0, [199])
    assert all(r["held_up_by"]["reason"] == "too_many_steps" for r in once_queue_is_empty())
    define_same_day(0, [])
    assert all(r["status"] == "scheduled" for r in once_queue_is_empty())


# The costliest closure: everyone has a full record, and loses half of 40 appointments on one day.
def full_records():
    for i in range(120):
        needs = range(max(0, i - 10), i) if i < 20 else range(11, 21) if 20 < i < 40 else []
        define_same_day(i, needs)
        set_places(i, 8)

    documents = [{"step": name(i), "ready_on": str(TODAY)} for i in range(40, 120)]
    body = {"name": "Ann", "requires": [name(i) for i in range(40)], "documents": documents}
    for _ in range(1000):
        hired = call("hire", "POST", "/recruits", body, 201)
    visit = f"/recruits/{hired['id']}/visits/{name(40)}/{TODAY}"
    call("report", "PUT", visit, {"ready_on": str(TODAY + datetime.timedelta(5))})
    call("report as missed", "DELETE", visit)
    set_places(20, 0)
    assert all(r["status"] == "waiting" for r in once_queue_is_empty())


# Everyone's first list calls for all of the steps. The next drops all but 40 at the largest desk, half of
# them with a document on record.
def new_lists():
    total, kept, count = (200, 40, 1000) if LARGEST else (50, 10, 200)
    for i in range(total):
        define_same_day(i, range(max(0, i - 10), i))
        set_places(i, 8)

    documents = [{"step": name(i), "ready_on": str(TODAY)} for i in range(kept, (total + kept) // 2)]
    body = {"name": LONGEST_NAME, "requires": [name(total - 1)], "documents": documents}
    paths = [f"/recruits/{call('hire', 'POST', '/recruits', body, 201)['id']}/requires" for _ in range(count)]
    for path in paths:
        changed = call("set a list", "PUT", path, {"requires": [name(i) for i in range(kept)]})
        assert changed["status"] == "scheduled" and len(changed["visits"]) == kept + len(documents)

    # The places that a shorter list frees are offered to everyone, since they're all waiting.
    set_places(kept // 2, 0)
    assert all(r["status"] == "waiting" for r in once_queue_is_empty())
    changed = call("set a list", "PUT", paths[0], {"requires": [name(0)]})
    assert [visit["step"] for visit in changed["visits"] if visit["status"] == "booked"] == [name(0)]
    set_places(kept // 2, 8)
    assert all(r["status"] == "scheduled" for r in once_queue_is_empty())


def day(n):
    return str(TODAY + datetime.timedelta(n))


# Everyone has 50 ranges of days off. Of the 40 steps at the largest desk, every other one is a course.
def courses_and_days_off():
    def define_course(i, days):
        body = {"result_days": days + i % 3, "attend_days": days, "valid_days": 700}
        call("define a course", "PUT", f"/steps/{name(i)}", body)

    def days_off(first):
        return [{"from": day(first + 14 * n), "through": day(730 if n == 49 else first + 14 * n + 1)} for n in reversed(range(50))]

    def expect_followable():
        for recruit in once_queue_is_empty():
            visits = recruit["visits"]
            assert recruit["status"] == "scheduled" and len(visits) == count
            for visit, later in zip(visits, visits[1:]):
                share_a_day = visit["ends_on"] >= later["on"]
                assert not share_a_day or not {visit["step"], later["step"]} & courses
            taken = [(visit["on"], visit["ends_on"]) for visit in visits] + [(recruit["departure"],) * 2]
            assert all(b < off["from"] or off["through"] < a for a, b in taken for off in recruit["days_off"])

    count = 40 if LARGEST else 6
    courses = {name(i) for i in range(0, count, 2)}
    for i in range(count):
        define_course(i, 2) if name(i) in courses else define_same_day(i, [])
        set_places(i, 8)

    for n in range(1000 if LARGEST else 200):
        body = {"name": "Ann", "requires": [name(i) for i in range(count)], "days_off": days_off(n % 14)}
        hired = call("hire with courses", "POST", "/recruits", body, 201)
    call("set days off", "PUT", f"/recruits/{hired['id']}/days-off", {"days_off": days_off(20)})
    expect_followable()
    define_course(0, 4)
    expect_followable()

    # No gap between their days off is long enough, and the places end before those do.
    define_course(0, 60)
    assert all(r["held_up_by"]["reason"] == "no_place" for r in once_queue_is_empty())


# A closure breaks every plan. The first half leave soon, in the places that the rest lose.
def freed_places():
    def open_days(i, places):
        slots = [{"on": day(n), "places": count} for n, count in places.items()]
        return call("set places", "PUT", f"/steps/{name(i)}/slots", {"slots": slots})

    define_same_day(0, [])
    define_same_day(1, [0])
    half = 500 if LARGEST else 50
    open_days(0, {2: 2 * half, 4: half})
    open_days(1, {3: half, 5: half, 30: 2 * half})
    for _ in range(2 * half):
        call("hire", "POST", "/recruits", {"name": "Ann", "requires": [name(1)]}, 201)
    changes = open_days(0, {2: 0})["changes"]
    assert [change["departure"] for change in changes] == [day(5)] * half + [None] * half


# An edit makes everyone need the steps that their lists dropped, and the next undoes it.
def undone_edit():
    last, count = (39, 1000) if LARGEST else (9, 50)
    for i in range(last + 1):
        define_same_day(i, range(max(0, i - 10), i) if i < last else [])
        set_places(i, 8)

    expired = [{"step": name(i), "ready_on": day(-9), "valid_until": day(-1)} for i in range(last)]
    body = {"name": "Ann", "requires": [name(last - 1)], "documents": expired}
    for _ in range(count):
        hired = call("hire", "POST", "/recruits", body, 201)
        call("set a list", "PUT", f"/recruits/{hired['id']}/requires", {"requires": [name(last)]})
    for needs, appointments in [([last - 1], last + 1), ([], 1)]:
        define_same_day(last, needs)
        for recruit in once_queue_is_empty():
            assert recruit["status"] == "scheduled" and len(recruit["visits"]) == last + appointments


def on_new_server(scene):
    with tempfile.TemporaryDirectory() as data:
        settings = dict(os.environ, DATA=data, COORDINATOR_TOKENS=f"desk:{TOKEN}")
        server = subprocess.Popen([os.environ["PROGRAM"]], env=settings, stdout=subprocess.PIPE)
        try:
            assert server.stdout.readline(), "the server didn't start"
            scene()
        finally:
            server.terminate()
            server.wait()


on_new_server(full_desk)
on_new_server(too_many_steps)
on_new_server(courses_and_days_off)
on_new_server(new_lists)
on_new_server(freed_places)
on_new_server(undone_edit)
if LARGEST:
    on_new_server(full_records)
for label, seconds in slowest.items():
    print(f"{label}: at most {seconds:.2f} s")
