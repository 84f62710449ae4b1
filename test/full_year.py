#!/usr/bin/env python3
# Fills the built server with the largest book that it allows, in which every lesson of the year
# clashes. Then it enters a snow day, and checks the clashes that are listed. Last, it skips every
# one of those lessons, and checks that a second snow day that's taken back loses no skip.
# A second book has the largest event, which takes a full gym for the whole year.
# Both get new period times and a new time zone, which must change none of their clashes.
# A third is as full as the first, and a visit that lasts all day is given a new date in it.
import datetime, json, os, subprocess, tempfile, time, urllib.request, uuid

URL = os.environ["URL"]
ROOMS, PERIODS, CYCLE = ["gym", "library"], list(range(1, 13)), 10
browser = urllib.request.build_opener(urllib.request.ProxyHandler({}), urllib.request.HTTPCookieProcessor())


def call(name, **arguments):
    headers = {"content-type": "application/json", "origin": URL, "idempotency-key": str(uuid.uuid4())}
    request = urllib.request.Request(f"{URL}/_calls/{name}", json.dumps(arguments).encode(), headers)
    return json.load(browser.open(request, timeout=30))


def timed(name, **arguments):
    start = time.monotonic()
    result = call(name, **arguments)
    print(f"{name}: {time.monotonic() - start:.3f} s")
    return result


def wait_until_serving():
    for _ in range(200):
        try:
            return browser.open(f"{URL}/healthz", timeout=5)
        except OSError:
            time.sleep(0.1)
    raise SystemExit("the server didn't start")


def open_the_school():
    call("account/sign_in", email="office@example.com", password="a-password")
    first = datetime.date.today() + datetime.timedelta(days=2)
    year = [first + datetime.timedelta(days=i) for i in range(366)]
    bells = [{"starts": f"{6 + p:02}:00", "ends": f"{6 + p:02}:45"} for p in PERIODS]
    call("setup/start", settings={
        "name": "Full House", "zone": "America/Chicago", "cycle_length": CYCLE, "bells": bells,
        "first_day": str(year[0]), "last_day": str(year[-1]),
    })
    return [str(date) for date in year if date.weekday() < 5]


def reserve_every_slot(room):
    for cycle_day in range(1, CYCLE + 1):
        for period in PERIODS:
            call("rotation/reserve", slot={"cycle_day": cycle_day, "room": room, "period": period}, title="Class")


def fill_the_book():
    dates = open_the_school()
    for room in ROOMS:
        for date in dates:
            call("dated/reserve", date=date, room=room, periods=PERIODS, title="Book fair")
        reserve_every_slot(room)
    return dates


def check_new_times():
    clashes, was = call("agenda/clash_count"), call("setup/current")
    bells = [{"starts": f"{8 + p:02}:00", "ends": f"{8 + p:02}:45"} for p in PERIODS]
    timed("setup/update", settings={"was": was, "now": was | {"bells": bells, "zone": "Pacific/Honolulu"}})
    assert call("agenda/clash_count") == clashes


def check_snow_days():
    dates = fill_the_book()
    lessons_a_day = len(ROOMS) * len(PERIODS)
    assert timed("agenda/clash_count") == len(dates) * lessons_a_day

    # Every date after the second gets another number, so each of its clashes is a new one.
    new_clashes = (len(dates) - 2) * lessons_a_day
    assert len(timed("preview/closing", first=dates[1], last=dates[1])["new_clashes"]) == new_clashes
    assert timed("closures/close", first=dates[1], last=None, reason="Snow day") == new_clashes
    clashes = timed("clashes/report")["clashes"]
    assert len(clashes) == new_clashes + lessons_a_day
    assert sum(clash["is_new"] for clash in clashes) == new_clashes
    assert len(timed("closures/year")["days"]) == len(dates)
    timed("agenda/mine")
    timed("week/around", room="gym", date=dates[-1])
    assert timed("lessons/one", id=clashes[-1]["lesson"]["id"]) == clashes[-1]["lesson"]
    assert timed("dated/at", place={"date": dates[-1], "room": "gym", "period": 12})["title"] == "Book fair"
    check_new_times()
    check_skips_come_back(dates)


def standings():
    return [(clash["lesson"]["id"], clash["lesson"]["standing"]) for clash in call("clashes/report")["clashes"]]


def check_skips_come_back(dates):
    # This leaves no clash marked new, which makes thousands of skips quicker.
    assert call("closures/close", first=dates[-1], last=None, reason="Field day") == 0
    lessons = [lesson for lesson, _ in standings()]
    for lesson in lessons:
        send = timed if lesson is lessons[-1] else call
        send("lessons/move", id=lesson, seen="clash", to=None)
    skipped = standings()
    assert skipped == [(lesson, "skipped") for lesson in lessons]

    closure = {"first": dates[0], "last": dates[0], "reason": "Mistake"}
    assert timed("preview/closing", first=dates[0], last=dates[0])["moves_set_aside"] == len(lessons)
    timed("closures/close", **closure)
    assert timed("preview/reopening", closure=closure)["moves_brought_back"] == len(lessons)
    assert timed("closures/reopen", seen=closure) == 0
    assert standings() == skipped


def check_events():
    dates = open_the_school()
    for room in ROOMS:
        reserve_every_slot(room)
    lessons = len(dates) * len(PERIODS)
    span = {"room": "library", "first": dates[0], "last": dates[-1], "periods": PERIODS}
    plan = {"title": "Repairs", "span": span}
    assert len(timed("preview/event", id=None, span=span)["puts_out"]) == lessons
    event_id = timed("events/reserve", plan=plan)
    assert len(timed("preview/closing", first=dates[1], last=dates[9])["stranded"]) == 1
    lessons -= len(PERIODS)
    assert timed("closures/close", first=dates[1], last=None, reason="Snow day") == lessons - len(PERIODS)

    check_new_times()
    in_gym = plan | {"span": span | {"room": "gym"}}
    timed("events/change", id=event_id, plan={"was": plan, "now": in_gym})
    assert [(event["unsettled"], event["stuck"]) for event in timed("event_list/coming")] == [(lessons, lessons)]
    timed("events/skip_stuck", seen={"event_id": event_id, "count": lessons})
    assert timed("event_list/one", id=event_id)["unsettled"] == 0
    assert len(timed("agenda/mine")["events"]) == 1
    timed("events/cancel", seen={"id": event_id, "plan": in_gym})
    assert call("event_list/coming") == [] and standings() == []


def check_visits():
    dates = fill_the_book()
    first, last = ({"date": date, "room": "gym", "period": 1} for date in (dates[0], dates[-1]))

    # The last day's gym is emptied, to leave the visit somewhere to go.
    columns = call("week/around", room="gym", date=dates[-1])["columns"]
    for cell in next(column["cells"] for column in columns if column["day"]["date"] == dates[-1]):
        call("lessons/move", id=cell["absent"]["id"], seen="clash", to=None)
        call("dated/cancel", seen={"place": cell["place"], "label": cell["dated"]})

    clashes = call("agenda/clash_count")
    visit = timed("visits/at", place=first)
    assert visit["periods"] == PERIODS
    offers = timed("visits/offer", place=first, date=dates[-1])["free"]
    assert [(offer["period"], offer["busy_with"]) for offer in offers] == [(p, "Book fair") for p in PERIODS]
    timed("visits/change_date", seen=visit, date=dates[-1], periods=PERIODS)
    assert call("visits/at", place=first) is None and call("visits/at", place=last)["periods"] == PERIODS
    assert call("agenda/clash_count") == clashes - len(PERIODS)


for check in [check_snow_days, check_events, check_visits]:
    with tempfile.TemporaryDirectory() as data:
        settings = {"DATA": data, "ADMIN_EMAIL": "office@example.com", "ADMIN_PASSWORD": "a-password"}
        server = subprocess.Popen([os.environ["PROGRAM"]], env=os.environ | settings, stderr=subprocess.DEVNULL)
        try:
            wait_until_serving()
            check()
        finally:
            server.terminate()
            server.wait()
