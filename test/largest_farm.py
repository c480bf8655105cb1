#!/usr/bin/env python3
"""Runs the built server with the largest farm that it allows, and several workers at once."""
import datetime
import json
import math
import os
import secrets
import subprocess
import time
import urllib.error
import urllib.request
from concurrent.futures import ThreadPoolExecutor
from contextlib import contextmanager

TANKS, BEDS, MOST_GRAMS = 50, 500, 100_000_000
admin_token = secrets.token_hex(16)


def call(token, path, body=None, method=None):
    request = urllib.request.Request(
        os.environ["URL"] + path,
        data=None if body is None else json.dumps(body).encode(),
        headers={"authorization": f"Bearer {token}", "content-type": "application/json"},
        method=method,
    )
    with urllib.request.urlopen(request, timeout=30) as reply:
        return None if reply.status == 204 else json.load(reply)


def wait_until_up():
    for _ in range(300):
        try:
            return urllib.request.urlopen(os.environ["URL"] + "/healthz", timeout=5).close()
        except OSError:
            time.sleep(0.1)
    raise SystemExit("the server didn't start")


@contextmanager
def timer(what, most_seconds=math.inf):
    began = time.monotonic()
    yield
    seconds = time.monotonic() - began
    print(f"{what}: {seconds * 1000:.0f} ms")
    assert seconds < most_seconds, (what, seconds)


def at_once(work, items):
    with ThreadPoolExecutor(8) as people:
        return list(people.map(work, items))


class Farm:
    """A new farm, and its farmer's requests."""

    def __init__(self, name):
        self.path = f"/farms/{call(admin_token, '/farms', {'name': name})['id']}"
        self.token = call(admin_token, f"{self.path}/farmers", {"name": "Ana"})["token"]

    def send(self, method, path, body=None):
        return call(self.token, self.path + path, body, method)

    def get(self, path):
        return self.send("GET", path)

    def timed(self, path, most_seconds=math.inf):
        with timer(path, most_seconds):
            return self.get(path)

    def post(self, path, **body):
        return self.send("POST", path, body)

    def put(self, path, **body):
        return self.send("PUT", path, body)

    def add_places(self, kind, sizes):
        return [
            self.post("/places", kind=kind, name=f"{kind} {i}", capacity_grams=grams)["id"]
            for i, grams in enumerate(sizes)
        ]

    def add_largest_places(self):
        tanks = self.add_places("tank", [MOST_GRAMS - i for i in range(TANKS)])
        return tanks, self.add_places("bed", [4_000_000 + 997 * i for i in range(BEDS)])

    def pick(self, tank_id, grams):
        return self.post("/pickings", variety="castillo", grams=grams, tank_id=tank_id)["id"]


def run_largest_farm():
    """Each check goes on from the farm that the one before it left."""
    farm = Farm("Largest")
    tanks, beds = farm.add_largest_places()
    check_steady_amount(farm)

    # The plan's hardest case: every tank has been begun, and every bed is free.
    for tank in tanks:
        farm.pick(tank, 1_000_000)
    check_largest_crew(farm)
    check_picking_the_limit(farm)

    fill_every_bed(farm, beds)
    check_mends(farm)
    suggestions = check_advice_when_full(farm)
    check_changing_every_place(farm, tanks + beds)
    check_merges_keep_every_gram(farm, suggestions)


def check_steady_amount(farm):
    """These beds could keep up with more than the largest crew."""
    steady = farm.timed("/crew/steady")["grams_per_day"]
    assert steady == MOST_GRAMS, steady


def check_largest_crew(farm):
    """The largest crew, with every date that it can have, and then no crew again."""
    today = datetime.date.fromisoformat(farm.get("/plan")["days"][0]["date"])
    dates = [today + datetime.timedelta(days) for days in range(1, 367)]
    farm.put("/crew", grams_per_day=MOST_GRAMS)
    at_once(lambda date: farm.put(f"/crew/dates/{date}", grams=MOST_GRAMS - 1), dates)
    assert len(farm.timed("/crew")["dates"]) == len(dates)
    limits = [day["limit_grams"] for day in farm.timed("/plan")["days"]]
    assert limits == [MOST_GRAMS - TANKS * 1_000_000] + [MOST_GRAMS - 1] * 13, limits

    for date in dates:
        farm.send("DELETE", f"/crew/dates/{date}")
    assert farm.put("/crew") == {"days_off": [], "dates": []}


def check_picking_the_limit(farm):
    for limit in farm.timed("/plan")["days"][0]["tanks"]:
        farm.pick(limit["tank_id"], limit["grams"])
    plan = farm.timed("/plan")
    assert plan["days"][0]["limit_grams"] == 0 and plan["short_of_beds"] == [], plan["days"][0]
    for bed in plan["beds"]:
        assert all(stay["grams"] <= bed["capacity_grams"] for stay in bed["stays"]), bed


def fill_every_bed(farm, beds):
    """Washes each tank's lot at a tonne, and splits some of one onto each bed."""
    lots = [lot["id"] for lot in farm.timed("/lots")["items"]]
    for lot in lots:
        farm.post(f"/lots/{lot}/wash", grams=1_000_000, moisture=53)

    def lay(i):
        farm.post(f"/lots/{lots[i % TANKS]}/split", grams=90_001, moisture=53, bed_id=beds[i])

    at_once(lay, range(BEDS))


def check_mends(farm):
    """Every lot gets a slip and a mend, which has to leave the forecast as it was."""
    forecast = farm.timed("/forecast")
    assert len(forecast["lots"]) == TANKS + BEDS
    with timer("a slip and a mend for each lot"):
        for lot in forecast["lots"]:
            farm.post(f"/lots/{lot['lot_id']}/readings", moisture=35)
            farm.post(f"/lots/{lot['lot_id']}/readings", moisture=53, mends=True)
    assert farm.timed("/forecast") == forecast


def check_advice_when_full(farm):
    """Returns the suggestions in their hardest case: each bed's lot could join any other."""
    assert len(farm.timed("/plan")["short_of_beds"]) == TANKS
    suggestions = farm.timed("/suggestions")["items"]
    assert len(suggestions) == BEDS // 2
    return suggestions


def check_changing_every_place(farm, places):
    """Every place has a lot, and is given the longest name and the largest size, all at once."""

    def change(place):
        body = {"name": str(place).rjust(100, "ñ"), "capacity_grams": MOST_GRAMS}
        return farm.send("PATCH", f"/places/{place}", body)

    dry_grams = farm.get("/forecast")["dry_grams"]
    with timer("a change to each place"):
        changed = at_once(change, places)
    assert farm.timed("/places")["items"] == changed
    assert all(bed["capacity_grams"] == MOST_GRAMS for bed in farm.timed("/plan")["beds"])
    assert farm.timed("/forecast")["dry_grams"] == dry_grams


def check_merges_keep_every_gram(farm, suggestions):
    def follow(suggestion):
        farm.post(f"/lots/{suggestion['lot_id']}/merge", into_lot_id=suggestion["into_lot_id"])

    at_once(follow, suggestions)
    total, after = 0, ""
    while after is not None:
        page = farm.get(f"/lots?after={after}")
        total += sum(lot["grams"] for lot in page["items"])
        after = page.get("next")
    assert total == TANKS * 1_000_000, total


def run_busiest_beds():
    """The steady amount's hardest case: each day's fruit needs every tank and every bed."""
    farm = Farm("Busiest")
    tanks = farm.add_places("tank", [1_400_000 - i for i in range(TANKS)])
    farm.add_places("bed", [62_000 + 7 * i for i in range(BEDS)])

    # Beans that are washed dry leave their beds after a day.
    farm.post(f"/lots/{farm.pick(tanks[0], 1000)}/wash", grams=450, moisture=11)
    steady = farm.timed("/crew/steady", most_seconds=1)["grams_per_day"]

    # From the third day on, that lot is out of the way.
    for grams, is_in_full in [(steady, True), (steady + 1000, False)]:
        farm.put("/crew", grams_per_day=grams)
        days = farm.get("/plan")["days"][2:]
        assert all(day["idle_grams"] == 0 for day in days) == is_in_full, (grams, days)


def run_cleared_beds():
    """The hardest case for keeping beds: all were cleared today, and no choice of them will do."""
    farm = Farm("Cleared")
    tanks, beds = farm.add_largest_places()
    for i, bed in enumerate(beds):
        lot = farm.pick(tanks[0], 1000)
        farm.post(f"/lots/{lot}/wash", grams=450, moisture=53)
        farm.post(f"/lots/{lot}/move", bed_id=bed)
        if i % 2 == 0:
            farm.post(f"/lots/{lot}/dry", grams=238, moisture=11)
        else:
            farm.post(f"/lots/{lot}/discard")
    for tank in tanks:
        farm.pick(tank, MOST_GRAMS - TANKS)

    with timer("/plan with every bed cleared", most_seconds=1):
        plan = farm.get("/plan")
    assert plan["short_of_beds"] != []


with open("server.log", "w") as log:
    settings = {**os.environ, "ADMIN_TOKEN": admin_token}
    server = subprocess.Popen([os.environ["PROGRAM"]], env=settings, stdout=log, stderr=log)
    try:
        wait_until_up()
        run_largest_farm()
        run_busiest_beds()
        run_cleared_beds()
    except urllib.error.HTTPError as refusal:
        raise SystemExit(f"{refusal.url}: {refusal.code} {refusal.read().decode()}")
    finally:
        server.terminate()
        server.wait()
