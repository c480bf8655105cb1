#!/usr/bin/env python3
"""Runs the built server with the largest farm that it allows, and several workers at once."""
import datetime
import json
import os
import secrets
import subprocess
import time
import urllib.error
import urllib.request
from concurrent.futures import ThreadPoolExecutor

TANKS, BEDS, MOST_GRAMS = 50, 500, 100_000_000
admin_token = secrets.token_hex(16)


def call(token, path, body=None, method=None):
    request = urllib.request.Request(
        os.environ["URL"] + path,
        data=None if body is None else json.dumps(body).encode(),
        headers={"authorization": f"Bearer {token}", "content-type": "application/json"},
        method=method,
    )
    with urllib.request.urlopen(request, timeout=30) as reply:
        return None if reply.status == 204 else json.load(reply)


def wait_until_up():
    for _ in range(300):
        try:
            return urllib.request.urlopen(os.environ["URL"] + "/healthz", timeout=5).close()
        except OSError:
            time.sleep(0.1)
    raise SystemExit("the server didn't start")


def run_farm():
    farm = f"/farms/{call(admin_token, '/farms', {'name': 'Largest'})['id']}"
    token = call(admin_token, f"{farm}/farmers", {"name": "Ana"})["token"]

    def post(path, **body):
        return call(token, farm + path, body)

    def put(path, **body):
        return call(token, farm + path, body, "PUT")

    def timed(path):
        began = time.monotonic()
        reply = call(token, farm + path)
        print(f"{path}: {(time.monotonic() - began) * 1000:.0f} ms")
        return reply

    def add_place(kind, number, grams):
        return post("/places", kind=kind, name=f"{kind} {number}", capacity_grams=grams)["id"]

    tanks = [add_place("tank", i, MOST_GRAMS - i) for i in range(TANKS)]
    beds = [add_place("bed", i, 4_000_000 + 997 * i) for i in range(BEDS)]

    # These beds could keep up with more than the largest crew.
    steady = timed("/crew/steady")["grams_per_day"]
    assert steady == MOST_GRAMS, steady

    # The plan's hardest case: every tank has been begun, and every bed is free.
    for tank in tanks:
        post("/pickings", variety="castillo", grams=1_000_000, tank_id=tank)

    # The largest crew, with every date that it can have, and then no crew again.
    today = datetime.date.fromisoformat(call(token, farm + "/plan")["days"][0]["date"])
    put("/crew", grams_per_day=MOST_GRAMS)
    with ThreadPoolExecutor(8) as farmers:
        dates = [today + datetime.timedelta(days) for days in range(1, 367)]
        list(farmers.map(lambda date: put(f"/crew/dates/{date}", grams=MOST_GRAMS - 1), dates))
    assert len(timed("/crew")["dates"]) == len(dates)
    limits = [day["limit_grams"] for day in timed("/plan")["days"]]
    assert limits == [MOST_GRAMS - TANKS * 1_000_000] + [MOST_GRAMS - 1] * 13, limits
    for date in dates:
        call(token, f"{farm}/crew/dates/{date}", method="DELETE")
    assert put("/crew") == {"days_off": [], "dates": []}

    for limit in timed("/plan")["days"][0]["tanks"]:
        post("/pickings", variety="castillo", **limit)
    plan = timed("/plan")
    assert plan["days"][0]["limit_grams"] == 0 and plan["short_of_beds"] == [], plan["days"][0]
    for bed in plan["beds"]:
        assert all(stay["grams"] <= bed["capacity_grams"] for stay in bed["stays"]), bed

    # The suggestions' hardest case: every bed has a lot that could join any other.
    lots = [lot["id"] for lot in timed("/lots")["items"]]
    for lot in lots:
        post(f"/lots/{lot}/wash", grams=1_000_000, moisture=53)

    def lay(i):
        post(f"/lots/{lots[i % TANKS]}/split", grams=90_001, moisture=53, bed_id=beds[i])

    with ThreadPoolExecutor(8) as workers:
        list(workers.map(lay, range(BEDS)))

    # Every lot gets a slip and a mend, which has to leave the forecast as it was.
    forecast = timed("/forecast")
    began = time.monotonic()
    for lot in forecast["lots"]:
        post(f"/lots/{lot['lot_id']}/readings", moisture=35)
        post(f"/lots/{lot['lot_id']}/readings", moisture=53, mends=True)
    print(f"a slip and a mend for each lot: {(time.monotonic() - began) * 1000:.0f} ms")
    assert timed("/forecast") == forecast
    assert len(forecast["lots"]) == TANKS + BEDS
    assert len(timed("/plan")["short_of_beds"]) == TANKS
    suggestions = timed("/suggestions")["items"]
    assert len(suggestions) == BEDS // 2

    # Every place has a lot, and is given the longest name and the largest size, all at once.
    def change(place):
        body = {"name": str(place).rjust(100, "ñ"), "capacity_grams": MOST_GRAMS}
        return call(token, f"{farm}/places/{place}", body, "PATCH")

    began = time.monotonic()
    with ThreadPoolExecutor(8) as farmers:
        changed = list(farmers.map(change, tanks + beds))
    print(f"a change to each place: {(time.monotonic() - began) * 1000:.0f} ms")
    assert timed("/places")["items"] == changed
    assert all(bed["capacity_grams"] == MOST_GRAMS for bed in timed("/plan")["beds"])
    assert timed("/forecast")["dry_grams"] == forecast["dry_grams"]

    def follow(suggestion):
        post(f"/lots/{suggestion['lot_id']}/merge", into_lot_id=suggestion["into_lot_id"])

    with ThreadPoolExecutor(8) as workers:
        list(workers.map(follow, suggestions))

    total, after = 0, ""
    while after is not None:
        page = call(token, f"{farm}/lots?after={after}")
        total += sum(lot["grams"] for lot in page["items"])
        after = page.get("next")
    assert total == TANKS * 1_000_000, total


def run_busiest_beds():
    """The steady amount's hardest case: each day's fruit needs every tank and every bed."""
    farm = f"/farms/{call(admin_token, '/farms', {'name': 'Busiest'})['id']}"
    token = call(admin_token, f"{farm}/farmers", {"name": "Ana"})["token"]

    def add_place(kind, number, grams):
        body = {"kind": kind, "name": f"{kind} {number}", "capacity_grams": grams}
        return call(token, f"{farm}/places", body)["id"]

    tanks = [add_place("tank", i, 1_400_000 - i) for i in range(TANKS)]
    for i in range(BEDS):
        add_place("bed", i, 62_000 + 7 * i)

    # Beans that are washed dry leave their beds after a day.
    fruit = {"variety": "castillo", "grams": 1000, "tank_id": tanks[0]}
    lot = call(token, f"{farm}/pickings", fruit)["id"]
    call(token, f"{farm}/lots/{lot}/wash", {"grams": 450, "moisture": 11})

    began = time.monotonic()
    steady = call(token, f"{farm}/crew/steady")["grams_per_day"]
    seconds = time.monotonic() - began
    print(f"/crew/steady: {seconds * 1000:.0f} ms")
    assert seconds < 1, seconds

    # From the third day on, that lot is out of the way.
    for grams, is_in_full in [(steady, True), (steady + 1000, False)]:
        call(token, f"{farm}/crew", {"grams_per_day": grams}, "PUT")
        days = call(token, f"{farm}/plan")["days"][2:]
        assert all(day["idle_grams"] == 0 for day in days) == is_in_full, (grams, days)


def run_cleared_beds():
    """The hardest case for keeping beds: all were cleared today, and no choice of them will do."""
    farm = f"/farms/{call(admin_token, '/farms', {'name': 'Cleared'})['id']}"
    token = call(admin_token, f"{farm}/farmers", {"name": "Ana"})["token"]

    def post(path, **body):
        return call(token, farm + path, body)

    def add_place(kind, number, grams):
        return post("/places", kind=kind, name=f"{kind} {number}", capacity_grams=grams)["id"]

    tanks = [add_place("tank", i, MOST_GRAMS - i) for i in range(TANKS)]
    for i in range(BEDS):
        lot = post("/pickings", variety="castillo", grams=1000, tank_id=tanks[0])["id"]
        post(f"/lots/{lot}/wash", grams=450, moisture=53)
        post(f"/lots/{lot}/move", bed_id=add_place("bed", i, 4_000_000 + 997 * i))
        if i % 2 == 0:
            post(f"/lots/{lot}/dry", grams=238, moisture=11)
        else:
            post(f"/lots/{lot}/discard")
    for tank in tanks:
        post("/pickings", variety="castillo", grams=MOST_GRAMS - TANKS, tank_id=tank)

    began = time.monotonic()
    plan = call(token, f"{farm}/plan")
    seconds = time.monotonic() - began
    print(f"/plan with every bed cleared: {seconds * 1000:.0f} ms")
    assert seconds < 1 and plan["short_of_beds"] != [], seconds


with open("server.log", "w") as log:
    settings = {**os.environ, "ADMIN_TOKEN": admin_token}
    server = subprocess.Popen([os.environ["PROGRAM"]], env=settings, stdout=log, stderr=log)
    try:
        wait_until_up()
        run_farm()
        run_busiest_beds()
        run_cleared_beds()
    except urllib.error.HTTPError as refusal:
        raise SystemExit(f"{refusal.url}: {refusal.code} {refusal.read().decode()}")
    finally:
        server.terminate()
        server.wait()
