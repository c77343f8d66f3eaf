#!/usr/bin/env python3
"""Gives one customer 500 vans on the built server, since the search for a swap tries every pair."""
import datetime
import json
import os
import re
import subprocess
import tempfile
import time
import urllib.request

VAN_COUNT = 500
PASSWORD = "a-long-password"
URL = os.environ["URL"].rstrip("/")


def new_client():
    opener = urllib.request.build_opener(urllib.request.HTTPCookieProcessor())

    def call(export, **arguments):
        headers = {"content-type": "application/json", "origin": URL}
        body = json.dumps(arguments).encode()
        request = urllib.request.Request(f"{URL}/_calls/{export}", body, headers)
        return json.loads(opener.open(request, timeout=30).read() or "null")

    return call


def eventually(attempt):
    for _ in range(300):
        try:
            if result := attempt():
                return result
        except OSError:
            pass
        time.sleep(0.1)
    raise TimeoutError("the server didn't get there in 30 seconds")


def join(call, log_path):
    details = dict(name="Ann", email="ann@example.com", password=PASSWORD)
    call("account/join", **details)
    mail = eventually(lambda: re.search(r"mail: +(\w+-\w+-\w+)\n", open(log_path).read()))
    call("account/join", code=mail[1], **details)


def add_van(depot, ann, business_id, number):
    """Only the last van will go over its allowance, and only the first has room for its route."""
    start = datetime.date.today() - datetime.timedelta(days=1)
    terms = dict(
        registration=f"VAN {number}",
        model="Transit",
        end_date=str(start + datetime.timedelta(days=100)),
        allowance=50_000 if number == 1 else 2_000,
        pence_per_mile=10,
    )
    van_id = depot(
        "hires/open", business_id=business_id, start_date=str(start), start_miles=0, terms=terms
    )
    route = dict(name="Round", daily_miles=200 if number == VAN_COUNT else 10, week="every_day")
    ann("vans/set_route", id=van_id, route=dict(now=route))


def check(log_path):
    eventually(lambda: urllib.request.urlopen(f"{URL}/healthz"))
    depot, ann = new_client(), new_client()
    depot("account/sign_in", email="admin@example.com", password=PASSWORD)
    join(ann, log_path)
    business_id = depot("businesses/add", name="Parcels")
    ann_id = next(person["id"] for person in depot("people/list") if person["name"] == "Ann")
    depot("people/link", id=ann_id, business_id=dict(now=business_id))
    for number in range(1, VAN_COUNT + 1):
        add_van(depot, ann, business_id, number)

    began = time.monotonic()
    swap = depot("fleets/show", business_id=business_id)["suggestion"]
    print(f"A fleet of {VAN_COUNT} vans took {time.monotonic() - began:.3f} s.")
    plates = [swap[side]["terms"]["registration"] for side in ("first", "second")]
    assert plates == ["VAN 1", f"VAN {VAN_COUNT}"], plates
    ann("swaps/adopt", seen=swap)
    assert depot("fleets/show", business_id=business_id)["totals"]["charge"] == 0


with tempfile.TemporaryDirectory() as folder, open(f"{folder}/log", "w") as log:
    settings = dict(DATA=f"{folder}/data", ADMIN_EMAIL="admin@example.com", ADMIN_PASSWORD=PASSWORD)
    env = {**os.environ, **settings, "SMTP": "log"}
    server = subprocess.Popen([os.environ["PROGRAM"]], env=env, stdout=log, stderr=log)
    try:
        check(log.name)
    except Exception:
        print(open(log.name).read()[-2000:])
        raise
    finally:
        server.terminate()
        server.wait()
