#!/usr/bin/env python3
"""Feeds a made-up camp to the built server, kills it, and checks its reports after a restart.

Usage: PROGRAM=... PORT=... [MAX_SECONDS=...] camp.py [ZONES DAYS MINUTES_BETWEEN_READINGS TRUCKS_PER_DAY]

The zones form a tree, and each serves one district. Zone 5 leaks, and the meter into it from
zone 2 is silent. Trucks top up district 0, and the last district is always short.
"""
import contextlib
import datetime
import http.client
import json
import os
import subprocess
import sys
import tempfile
import time

TOKEN = "a-token-for-this-test-only"
START = datetime.datetime.fromisoformat("2024-01-01T00:00:00+03:00")
TAPS = 4  # meters into each district, which run from 06:00 to 12:00
LEAK_PER_HOUR = 200_000
LOAD = 8_000
MAX_BATCH = 5_000


def call(method, path, body=None):
    with contextlib.closing(http.client.HTTPConnection("127.0.0.1", os.environ["PORT"], 90)) as link:
        headers = {"authorization": f"Bearer {TOKEN}", "content-type": "application/json"}
        link.request(method, path, body and json.dumps(body), headers)
        reply = link.getresponse()
        text = reply.read()
    assert reply.status < 300, (method, path, reply.status, text)
    return text


@contextlib.contextmanager
def server(folder):
    settings = {"DATA": f"{folder}/data", "ENGINEER_TOKENS": f"lina:{TOKEN}"}
    with open(f"{folder}/log", "a") as log:
        process = subprocess.Popen([os.environ["PROGRAM"]], env=os.environ | settings, stderr=log)
    try:
        for _ in range(600):
            with contextlib.suppress(ConnectionRefusedError):
                call("GET", "/healthz")
                break
            time.sleep(0.1)
        yield
    finally:
        process.kill()
        process.wait()


def tanks_of(zone):
    return [f"tank-{zone}-{number}" for number in range(2 + zone % 2)]


def subtree(zone, zones):
    return [] if zone >= zones else [zone] + subtree(2 * zone + 1, zones) + subtree(2 * zone + 2, zones)


def network(zones):
    calibration = [{"level_mm": 100 * mark, "liters": 1000 * mark} for mark in range(100)]
    described = {"sources": ["well"], "zones": [], "districts": [], "meters": [], "tanks": []}
    for zone in range(zones):
        name, district = f"zone-{zone}", f"district-{zone}"
        parent = f"zone-{(zone - 1) // 2}" if zone else "well"
        described["zones"].append(name)
        described["districts"].append({"id": district, "population": 4000 if zone == zones - 1 else 2000})
        described["meters"].append({"id": f"inlet-{zone}", "from": parent, "to": name})
        described["meters"] += [
            {"id": f"tap-{zone}-{tap}", "from": name, "to": district, "max_pause_minutes": 40 * tap,
             "max_liters_per_hour": 3_000}
            for tap in range(TAPS)
        ]
        described["tanks"] += [{"id": tank, "zone": name, "calibration": calibration} for tank in tanks_of(zone)]
    return described


def tap_total(minute):
    return 50 * (minute // 1440 * 360 + min(max(minute % 1440 - 360, 0), 360))


def post_readings(zones, days, step):
    minutes = range(-step, days * 1440 + step + 1, step)
    times = [(START + datetime.timedelta(minutes=minute)).isoformat() for minute in minutes]

    def post(path, field, value_at):
        readings = [{"at": at, field: value_at(minute)} for at, minute in zip(times, minutes)]
        for first in range(0, len(readings), MAX_BATCH):
            call("POST", f"{path}/readings", {"readings": readings[first:first + MAX_BATCH]})

    base = 900_000_000_000
    for zone in range(zones):
        served = subtree(zone, zones)
        leak = LEAK_PER_HOUR if 5 in served else 0
        if zone != 5:
            post(f"/meters/inlet-{zone}", "total_liters",
                 lambda minute: base + len(served) * TAPS * tap_total(minute) + leak * minute // 60)
        for tap in range(TAPS):
            post(f"/meters/tap-{zone}-{tap}", "total_liters", lambda minute: base + tap_total(minute))
        for tank in tanks_of(zone):
            post(f"/tanks/{tank}", "level_mm", lambda minute: 5000 + minute % 1440)


def post_deliveries(days, trucks):
    for day in range(days):
        noon = START + datetime.timedelta(days=day, hours=12)
        for truck in range(trucks):
            call("POST", "/deliveries", {
                "ticket": f"t-{day}-{truck}", "truck": f"truck-{truck}", "from": "well",
                "to": "district-0", "liters": LOAD, "delivered_at": noon.isoformat(),
            })


def report(path):
    began = time.monotonic()
    text = call("GET", path)
    seconds = time.monotonic() - began
    print(f"{path}: {seconds:.2f} s")
    assert seconds <= float(os.environ.get("MAX_SECONDS", "inf")), f"{path} is too slow"
    return json.loads(text)


def check_reports(zones, days, trucks):
    date = (START + datetime.timedelta(days=days - 1)).date()
    balance = report(f"/balance?date={date}")
    assert balance["camp"]["supply_liters"] == zones * 72_000 + 24 * LEAK_PER_HOUR + trucks * LOAD
    assert len(balance["areas"]) == zones - 1
    for area in balance["areas"]:
        assert area["unexplained_liters"] == (24 * LEAK_PER_HOUR if "zone-5" in area["zones"] else 0)
        assert area["inflow_liters"] == (
            area["outflow_liters"] + area["storage_change_liters"] + area["unexplained_liters"])

    [loss] = report(f"/losses?date={date}&days=366")["losses"]
    assert (loss["zones"], loss["days_with_loss"]) == (["zone-2", "zone-5"], days)

    daily = report(f"/districts?date={date}")
    [worst, *others] = daily["districts"]
    assert (worst["id"], worst["consecutive_days_below_target"]) == (f"district-{zones - 1}", days)
    assert (worst["liters_per_person"], worst["hours_of_supply"]) == (18, 6)
    assert all(district["standing"] == "met" for district in others)
    assert (worst["needed_liters"], worst["needed_loads"], daily["needed_loads"]) == (68_000, 9, 9)

    period = report(f"/period?from={START.date()}&to={date}")
    assert period["camp"]["supply_liters"] == days * balance["camp"]["supply_liters"]
    assert (len(period["districts"]), len(period["areas"])) == (zones, zones - 1)
    assert period["districts"][0]["shortfall_liters"] == days * (4000 * 35 - 72_000)
    [leaky, *sound] = period["areas"]
    assert (leaky["zones"], leaky["verdict"]) == (["zone-2", "zone-5"], "loss")
    assert leaky["unexplained_liters"] == days * 24 * LEAK_PER_HOUR
    assert all(row["verdict"] == "balanced" for row in sound)


def run(zones, days, step, trucks):
    with tempfile.TemporaryDirectory() as folder:
        with server(folder):
            call("PUT", f"/networks/{START.date()}", network(zones))
            post_readings(zones, days, step)
            post_deliveries(days, trucks)
        with server(folder):
            check_reports(zones, days, trucks)


if __name__ == "__main__":
    if sys.argv[1:]:
        run(*map(int, sys.argv[1:]))
    else:
        run(zones=12, days=60, step=15, trucks=2)  # a large camp, in the largest batches
        run(zones=200, days=3, step=60, trucks=2)  # the largest network
