#!/usr/bin/env python3
"""Gives one customer 500 vans on three-year hires, since the search for a swap tries every pair."""
import datetime
import json
import os
import re
import subprocess
import tempfile
import time
import urllib.request

VAN_COUNT = 500
PASSWORD = "a-long-password"
URL = os.environ["URL"].rstrip("/")


def new_client():
    opener = urllib.request.build_opener(urllib.request.HTTPCookieProcessor())

    def call(export, **arguments):
        headers = {"content-type": "application/json", "origin": URL}
        body = json.dumps(arguments).encode()
        request = urllib.request.Request(f"{URL}/_calls/{export}", body, headers)
        return json.loads(opener.open(request, timeout=30).read() or "null")

    return call


def eventually(attempt):
    for _ in range(300):
        try:
            if result := attempt():
                return result
        except OSError:
            pass
        time.sleep(0.1)
    raise TimeoutError("the server didn't get there in 30 seconds")


def join(call, log_path):
    details = dict(name="Ann", email="ann@example.com", password=PASSWORD)
    call("account/join", **details)
    mail = eventually(lambda: re.search(r"mail: +(\w+-\w+-\w+)\n", open(log_path).read()))
    call("account/join", code=mail[1], **details)


def add_van(depot, ann, business_id, number):
    """Half of the vans will go over, and the others have some room, so many swaps save something.
    The last will go 169,000 miles over, and only the first has room for that."""
    if number == 1:
        allowance, daily_miles, week = 200_000, 10, "every_day"
    elif number == VAN_COUNT:
        allowance, daily_miles, week = 50_000, 200, "every_day"
    elif number % 2 == 0:
        allowance, daily_miles, week = 40_000 + number, 60, "weekdays"
    else:
        allowance, daily_miles, week = 15_000 + number, 10, "six_days"

    start = datetime.date.today() - datetime.timedelta(days=1)
    terms = dict(
        registration=f"VAN {number}",
        model="Transit",
        end_date=str(start + datetime.timedelta(days=1_095)),
        allowance=allowance,
        pence_per_mile=10,
    )
    van_id = depot(
        "hires/open", business_id=business_id, start_date=str(start), start_miles=0, terms=terms
    )
    route = dict(name="Round", daily_miles=daily_miles, week=week)
    ann("vans/set_route", id=van_id, route=dict(now=route))


def timed_fleet(ann, description, most_seconds):
    began = time.monotonic()
    fleet = ann("home/show")["customer"]
    seconds = time.monotonic() - began
    print(f"{description} took {seconds:.3f} s.")
    assert seconds < most_seconds, seconds
    return fleet


def check_days_off(ann, fleet):
    """The firm shuts for ten days a year, and each van has two days of its own in the garage."""
    today = datetime.date.fromisoformat(fleet["today"])

    def day(ahead):
        return str(today + datetime.timedelta(days=ahead))

    for number, van in enumerate(fleet["vans"], 1):
        for first, days in [(10, 10), (375, 10), (740, 10), (20 + number % 350, 2)]:
            ann("bookings/add", id=van["id"], first_day=day(first), last_day=day(first + days - 1))

    # The last van is now 162,600 miles over. That takes 856 days to move, and 32 move nothing.
    fleet = timed_fleet(ann, "With four bookings each, it", most_seconds=3)
    swap = fleet["suggestion"]
    assert (swap["last_day"], swap["saving"]) == (day(888), 1_626_000), swap

    ann("swaps/adopt", seen=swap)
    miles = [
        sum(van["projected_miles"] for van in shown["vans"])
        for shown in (fleet, ann("home/show")["customer"])
    ]
    assert miles[0] == miles[1], miles


def check(log_path):
    eventually(lambda: urllib.request.urlopen(f"{URL}/healthz"))
    depot, ann = new_client(), new_client()
    depot("account/sign_in", email="admin@example.com", password=PASSWORD)
    join(ann, log_path)
    business_id = depot("businesses/add", name="Parcels")
    ann_id = next(person["id"] for person in depot("people/list") if person["name"] == "Ann")
    depot("people/link", id=ann_id, business_id=dict(now=business_id))
    for number in range(1, VAN_COUNT + 1):
        add_van(depot, ann, business_id, number)

    fleet = timed_fleet(ann, f"A fleet of {VAN_COUNT} vans", most_seconds=1)
    swap, total = fleet["suggestion"], fleet["totals"]["charge"]
    plates = [swap[van]["terms"]["registration"] for van in ("first", "second")]
    assert plates == ["VAN 1", f"VAN {VAN_COUNT}"], plates
    last_day = datetime.date.fromisoformat(fleet["today"]) + datetime.timedelta(days=890)
    assert (swap["last_day"], swap["saving"]) == (str(last_day), 1_690_000), swap

    ann("swaps/adopt", seen=swap)
    fleet = depot("fleets/show", business_id=business_id)
    assert fleet["totals"]["charge"] == total - 1_690_000
    totals = dict(before=total - 1_690_000, after=total)
    ann("running_swaps/end", id=fleet["running_swaps"][0]["id"], seen=totals)
    assert ann("home/show")["customer"]["totals"]["charge"] == total
    check_days_off(ann, fleet)


with tempfile.TemporaryDirectory() as folder, open(f"{folder}/log", "w") as log:
    settings = dict(DATA=f"{folder}/data", ADMIN_EMAIL="admin@example.com", ADMIN_PASSWORD=PASSWORD)
    env = {**os.environ, **settings, "SMTP": "log"}
    server = subprocess.Popen([os.environ["PROGRAM"]], env=env, stdout=log, stderr=log)
    try:
        check(log.name)
    except Exception:
        print(open(log.name).read()[-2000:])
        raise
    finally:
        server.terminate()
        server.wait()
