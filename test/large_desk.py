#!/usr/bin/env python3
"""Runs the built server with a large airline's crew list and history, and two schedulers at once."""
import datetime, http.client, json, os, subprocess, tempfile, time
from concurrent.futures import ThreadPoolExecutor

CREW, TRIPS, LONG_AWARDS = 2000, 40, 1200
PASTED_ROWS, OPEN_TRIPS = 10_000, 150
LATE_SENIORS, LATE_TRIPS = 500, 10
PORT = int(os.environ["PORT"])
headers = {"Content-Type": "application/json"}
slowest = {}


def post(name, **arguments):
    began = time.monotonic()
    connection = http.client.HTTPConnection("127.0.0.1", PORT, timeout=60)
    connection.request("POST", f"/_calls/{name}", json.dumps(arguments), headers)
    reply = connection.getresponse()
    body = json.loads(reply.read() or "null")
    connection.close()
    slowest[name] = max(slowest.get(name, 0), time.monotonic() - began)
    if cookie := reply.getheader("Set-Cookie"):
        headers["Cookie"] = cookie.split(";")[0]
    return reply.status, body


def call(name, /, **arguments):
    status, body = post(name, **arguments)
    assert status in (200, 204), (name, status, body)
    return body


def sign_in():
    for _ in range(300):
        try:
            return call("account/sign_in", email="admin@example.com", password="a-long-password")
        except ConnectionRefusedError:
            time.sleep(0.1)
    raise SystemExit("the server didn't start")


def open_trip(number, aircraft="A320", days_ahead=3):
    day = str(datetime.date.today() + datetime.timedelta(days=days_ahead))
    return call("trips/open", form=dict(
        number=str(number), route="LHR-LIS", aircraft=aircraft, position="captain",
        start_day=day, start_time="06:00", end_day=day, end_time="14:00"))


def cover(trip):
    """Has the first free captain accept, and awards the trip from two desks at once."""
    rows = call("call_sheet/get", id=trip)["calling"]["rows"]
    first = next(row for row in rows if row["choices"])
    call("calling/log", seen=first["turn"], entry="accepted")
    with ThreadPoolExecutor(2) as desks:
        replies = desks.map(lambda _: post("awards/award", trip_id=trip, crew_id=first["id"]), "ab")
        assert sorted(status for status, _ in replies) == [200, 400]
    return first["line"]["name"]


def hire_the_crew():
    sign_in()
    call("fleet/add", aircraft="A320")
    rows = [f"Captain {n}\t{n}\tCaptain\t2001-06-01\t555 0100\tA320" for n in range(CREW, 0, -1)]
    assert call("crew_import/add_rows", rows="\n".join(rows)) == CREW
    assert len(call("crew/list")) == CREW


def work_the_desk():
    trips = [open_trip(number) for number in range(TRIPS)]
    call("home/get")

    # The trips all overlap, so each has to go to the next captain down.
    assert [cover(trip) for trip in trips] == [f"Captain {n + 1}" for n in range(TRIPS)]
    assert call("archive/waiting_count") == 0

    # A senior captain who was left off the list missed every trip.
    details = call("crew/details", id=call("crew/list")[0]["id"])
    details["record"] |= dict(name="Zed", number=CREW + 1, hired="1990-01-01")
    call("crew/add", details=details, true_since="2020-01-01")
    assert call("archive/waiting_count") == TRIPS

    # Only the newest captain flies the E190, so that award's list has everyone else.
    call("fleet/add", aircraft="E190")
    details["record"] |= dict(name="New", number=CREW + 2, hired="2020-01-01",
                              qualifications=[dict(aircraft="E190")])
    call("crew/add", details=details)
    trip = open_trip(TRIPS, aircraft="E190")
    assert cover(trip) == "New"
    assert len(call("call_sheet/get", id=trip)["award"]["skipped"]) == CREW + 1


def keep_a_long_history():
    """Saves more lists than one request has the memory to copy.

    That's as many lines as eight months of 20 awards a day, each of which skips 500 people. The
    trips are all still to come, since the clock can't be moved here.
    """
    everyone = call("crew/list")
    senior, newest = everyone[0]["id"], everyone[-1]["id"]
    for n in range(LONG_AWARDS):
        trip = open_trip(n, aircraft="E190", days_ahead=4 + n)
        turn = dict(trip_id=trip, crew_id=newest, calls_logged=0)
        call("calling/log", seen=turn, entry="accepted")
        call("awards/award", trip_id=trip, crew_id=newest)

    # Everything that looks through the trips still has to work.
    assert len(call("home/get")["desk"]["covered"]) == TRIPS + 1 + LONG_AWARDS
    assert len(call("own_calls/get", crew_id=senior)["trips"]) == TRIPS + 1 + LONG_AWARDS
    call("archive/trips")
    call("archive/fairness")
    call("fleet/add", aircraft="B737")
    call("fleet/remove", aircraft="B737")
    earliest = open_trip(0, days_ahead=2)
    assert cover(earliest) == "Zed"
    call("trips/cancel", seen=dict(id=earliest, status="covered"), reason="Fog")

    # A senior captain was qualified all along, so missed these and the one before them.
    was = call("crew/details", id=senior)
    both = [dict(aircraft="A320"), dict(aircraft="E190")]
    now = was | dict(record=was["record"] | dict(qualifications=both))
    call("crew/update", id=senior, change=dict(was=was, now=now), true_since="2020-01-01")
    assert call("archive/waiting_count") == TRIPS + 1 + LONG_AWARDS

    # The captain who won those never was, so the senior one lost out on each.
    was = call("crew/details", id=newest)
    now = was | dict(record=was["record"] | dict(qualifications=[]))
    call("crew/update", id=newest, change=dict(was=was, now=now), true_since="2020-01-01")
    assert call("archive/waiting_count") == TRIPS + 2 * (1 + LONG_AWARDS)


def paste(rows):
    """Each row is an employee number, a kind, a day from today and two times."""
    today = datetime.date.today()
    lines = [f"{number}\t{kind}\t{day} {start}\t{day} {end}"
             for number, kind, days_ahead, start, end in rows
             for day in [today + datetime.timedelta(days=days_ahead)]]
    return post("roster_import/add_rows", rows="\n".join(lines))


def keep_rosters():
    """Gives everyone 15 days of entries, and opens 150 trips on those days."""
    call("rest/set", change=dict(was=0, now=10))

    # Of those on duty, the odd numbers overlap each trip, and the even ones are short of rest.
    # The last captain is only away in the evenings, so is free.
    rows = [(n, "Duty", day, "10:00" if n % 2 else "20:00", "22:00") if n < CREW
            else (n, "Away", day, "14:00", "22:00")
            for day in range(3, 18) for n in range(1, CREW + 1)]
    assert paste(rows[:PASTED_ROWS + 1])[0] == 400
    for at in range(0, len(rows), PASTED_ROWS):
        assert paste(rows[at:at + PASTED_ROWS]) == (200, dict(added=PASTED_ROWS, skipped=0))
    assert paste(rows[:PASTED_ROWS]) == (200, dict(added=0, skipped=PASTED_ROWS))

    trips = [open_trip(n, days_ahead=3 + n % 15) for n in range(OPEN_TRIPS)]
    times = []
    for _ in range(3):
        began = time.monotonic()
        board = call("home/get")["desk"]["open"]
        times.append(time.monotonic() - began)
        assert [trip["advice"] for trip in board] == [f"Ring Captain {CREW}"] * OPEN_TRIPS
    assert min(times) < 1, times

    assert [cover(trip) for trip in trips[:15]] == [f"Captain {CREW}"] * 15
    assert call("archive/waiting_count") == 0

    # A correction to the winner goes over everyone's roster, and finds that nobody else was free.
    everyone = call("crew/list")
    senior, winner = everyone[0]["id"], everyone[-1]["id"]
    was = call("crew/details", id=winner)
    now = was | dict(record=was["record"] | dict(qualifications=[]))
    call("crew/update", id=winner, change=dict(was=was, now=now), true_since="2020-01-01")
    assert call("archive/waiting_count") == 0

    # The senior captain's first Duty was a mistake, so they missed that day's trip.
    entries = call("own_calls/get", crew_id=senior)["roster"]["entries"]
    assert len(entries) == 15
    call("rosters/withdraw", id=entries[0]["id"], is_mistake=True)
    assert call("archive/waiting_count") == 1


def paste_late():
    """Pastes Duties for the senior captains while trips are open, so each award flags them all."""
    days = range(3, 3 + LATE_TRIPS)
    trips = [open_trip(day, days_ahead=day) for day in days]
    rows = [(n, "Duty", day, "10:00", "18:00") for day in days for n in range(1, LATE_SENIORS + 1)]
    assert paste(rows) == (200, dict(added=len(rows), skipped=0))
    assert [cover(trip) for trip in trips] == [f"Captain {LATE_SENIORS + 1}"] * LATE_TRIPS


def dismiss_in_one_go():
    ticked = [case["id"] for case in call("archive/fairness")["waiting"]]
    assert len(ticked) == LATE_SENIORS * LATE_TRIPS
    tally = call("dismissal/dismiss", ticked=ticked, reason="🛫" * 500)  # the longest there can be
    assert tally == dict(dismissed=len(ticked), waiting=0)
    assert slowest["dismissal/dismiss"] < 2, slowest
    assert call("archive/fairness")["waiting"] == []


def on_a_new_server(*steps):
    with tempfile.TemporaryDirectory() as folder:
        settings = dict(DATA=f"{folder}/data", ADMIN_EMAIL="admin@example.com",
                        ADMIN_PASSWORD="a-long-password")
        server = subprocess.Popen([os.environ["PROGRAM"]], env=os.environ | settings,
                                  stdout=subprocess.DEVNULL, stderr=subprocess.DEVNULL)
        try:
            for step in steps:
                step()
        finally:
            server.terminate()
            server.wait()

    for name, seconds in slowest.items():
        print(f"{name}: {seconds * 1000:.0f} ms at most")
    slowest.clear()
    del headers["Cookie"]


on_a_new_server(hire_the_crew, work_the_desk, keep_a_long_history)
on_a_new_server(hire_the_crew, keep_rosters)
on_a_new_server(hire_the_crew, paste_late, dismiss_in_one_go)
