"""Runs a command against stand-ins for the board's server and the collar service.

    python3 demo/services.py COMMAND...

The herd and its places are invented. It migrates northeast from April to June 2026, and then
drifts back.
"""
import http.server
import json
import math
import os
import random
import subprocess
import sys
import threading
from datetime import datetime, timedelta, timezone
from urllib.parse import parse_qs, urlparse

START = datetime(2026, 4, 1, tzinfo=timezone.utc)
PAGE_SIZE = 20_000

POLICY = {
    "version": "demo-1",
    "valid_from": "2020-01-01T00:00:00Z",
    "valid_until": "2100-01-01T00:00:00Z",
    "delay_days": 14,
    "min_animals": 3,
    "square_height_degrees": 0.25,
    "square_width_degrees": 0.5,
    "detail": "intensity",
    "protected_areas": [
        {"name": "Calving ground", "south": 64.3, "west": -96.4, "north": 65.4, "east": -93.6}
    ],
    "public_places": ["Demo Harbour", "ᑐᒃᑐ ᓄᓇ", "Winding River", "Round Lake"],
}


def place(name, kind, near_km, points):
    return {"name": name, "kind": kind, "near_km": near_km, "points": [{"lat": lat, "lon": lon} for lat, lon in points]}


def river(lat, lon, count):
    """Yields the points of a river that winds southeast from here."""
    for at in range(count):
        share = at / count
        yield lat - 4 * share + 0.12 * math.sin(30 * share), lon + 9 * share


def shore(lat, lon, count):
    """Yields the points of a lake's shore."""
    for at in range(count):
        angle = math.tau * at / count
        reach = 0.35 + 0.06 * math.sin(5 * angle)
        yield lat + reach * math.sin(angle), lon + 2.5 * reach * math.cos(angle)


PLACES = [
    place("Demo Harbour", "spot", 50, [(63.7, -94.6)]),
    place("ᑐᒃᑐ ᓄᓇ", "spot", 30, [(61.7, -103.2)]),
    place("Old Crossing", "spot", 5, [(63.08, -98.5)]),
    place("Winding River", "line", 0, river(65, -103, 120)),
    place("Round Lake", "area", 2, shore(62.8, -101.2, 60)),
    place("Calving ground", "area", 0, [(64.3, -96.4), (64.3, -93.6), (65.4, -93.6), (65.4, -96.4)]),
]


def walk(number, days, report_hours):
    """Yields one collar's positions. A few are wild, and collar 1 lies still from day 40."""
    rng = random.Random(number)
    offset_lat, offset_lon, phase = rng.gauss(0, 0.3), rng.gauss(0, 0.7), rng.uniform(0, 7)
    for hour in range(0, days * 24, report_hours):
        day = min(hour / 24, 40) if number == 1 else hour / 24
        progress = (1 - math.cos(math.pi * day / 80)) / 2
        spread = 1.3 - progress
        lat = 61.5 + 3.2 * progress**1.6 + offset_lat * spread + 0.06 * math.sin(day / 2 + phase)
        lon = -104 + 9 * progress + offset_lon * spread + 0.14 * math.cos(day / 3 + phase)
        yield {
            "collar": f"C{number}",
            "time": (START + timedelta(hours=hour)).isoformat(),
            "lat": lat + (5 if rng.random() < 0.003 else rng.gauss(0, 0.0001)),
            "lon": lon,
        }


def invent_herd(collars=24, days=100, report_hours=(1, 4, 8, 24)):
    """Returns the register and the positions. Collar 0 goes to a second animal in May."""
    fittings, positions = [], []
    for number in range(collars):
        fittings.append(
            {"collar": f"C{number}", "animal": f"DM-{number:03}", "herd": "Demo herd", "fitted": "2026-03-20"}
        )
        positions += walk(number, days, report_hours[number % len(report_hours)])

    fittings.append({**fittings[0], "animal": f"DM-{collars:03}", "fitted": "2026-05-10"})
    fittings[0]["removed"] = "2026-05-05"
    return fittings, positions


def run(command, fittings, positions, policy, places=PLACES):
    """Serves until the command ends, and returns its exit code. A policy of None is a 404."""

    class Services(http.server.BaseHTTPRequestHandler):
        def do_GET(self):
            url = urlparse(self.path)
            start = int(parse_qs(url.query).get("cursor", ["0"])[0])
            end = start + PAGE_SIZE
            answer = {
                "/fittings": {"fittings": fittings},
                "/places": {"places": places},
                "/sharing-policy": policy,
                "/positions": {"positions": positions[start:end], "next": str(end) if end < len(positions) else None},
            }.get(url.path)
            body = json.dumps(answer).encode()
            self.send_response(404 if answer is None else 200)
            self.send_header("Content-Length", str(len(body)))
            self.end_headers()
            self.wfile.write(body)

        def log_message(self, *_):
            pass

    with http.server.ThreadingHTTPServer(("127.0.0.1", 0), Services) as server:
        threading.Thread(target=server.serve_forever, daemon=True).start()
        url = f"http://127.0.0.1:{server.server_port}"
        token = "placeholder-token"
        settings = {"BOARD_URL": url, "COLLARS_URL": url, "BOARD_TOKEN": token, "COLLARS_TOKEN": token}
        try:
            return subprocess.run(command, env={**os.environ, **settings}, timeout=300).returncode
        finally:
            server.shutdown()


if __name__ == "__main__":
    sys.exit(run(sys.argv[1:], *invent_herd(), POLICY) if sys.argv[1:] else __doc__)
