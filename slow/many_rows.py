#!/usr/bin/env python3
"""Asks for the year that gives /period the most to remember. It needs PROGRAM and PORT.

The network is the largest, and has the longest ids. Its zones and districts are renamed every day,
so no two days share a row. Every meter runs from one half of the zones to the other, and is suspect.
"""
import datetime
import pathlib
import sys
import tempfile

sys.path.append(str(pathlib.Path(__file__).parent.parent / "test"))
from camp import START, call, report, server

DAYS = 366
MIDNIGHTS = [START + datetime.timedelta(days=day) for day in range(DAYS + 1)]
METERS = [f"meter-{number}".rjust(64, "x") for number in range(1000)]


def network(day):
    zones = [f"zone-{day}-{number}".rjust(64, "x") for number in range(200)]
    return {
        "sources": [],
        "zones": zones,
        "districts": [{"id": zone.replace("zone", "camp"), "population": 1} for zone in zones],
        "meters": [{"id": meter, "from": zones[at % 100], "to": zones[100 + at % 100]}
                   for at, meter in enumerate(METERS)],
        # Each day but the last is within its own tolerance. The last one's rule allows nothing.
        "loss_rule": {"days": 1, "liters": 10_000 if day < DAYS - 1 else 0},
    }


with tempfile.TemporaryDirectory() as folder, server(folder):
    for day in range(DAYS):
        call("PUT", f"/networks/{MIDNIGHTS[day].date()}", network(day))
    readings = [{"at": at.isoformat(), "total_liters": 1000 * day} for day, at in enumerate(MIDNIGHTS)]
    for meter in METERS:
        call("POST", f"/meters/{meter}/readings", {"readings": readings})

    period = report(f"/period?from={MIDNIGHTS[0].date()}&to={MIDNIGHTS[DAYS - 1].date()}")
    assert len(period["districts"]) == 200 * DAYS
    assert sum(len(row["suspect_meters"]) for row in period["areas"]) == 1000 * (DAYS - 1)
