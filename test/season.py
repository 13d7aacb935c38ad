#!/usr/bin/env python3
# Runs the built program, $PROGRAM, over real sockets against the demo's services.
import os
import sys
import time
from datetime import datetime, timedelta, timezone
from pathlib import Path
from xml.etree import ElementTree

sys.dont_write_bytecode = True
sys.path.insert(0, str(Path(__file__).resolve().parent.parent / "demo"))
import services

report, public_map = Path("report.html"), Path("map.svg")


def summarize(last_day, herd, policy, first_day="2026-04-01", places=None, herd_name=None):
    options = ["--from", first_day, "--to", last_day, "--report", report, "--map", public_map]
    if places is not None:
        options.append("--places")
    if herd_name is not None:
        options += ["--herd", herd_name]
    return services.run([os.environ["PROGRAM"], *options], *herd, policy, places)


def square_count():
    return len(ElementTree.parse(public_map).findall(".//*[@class='square']"))


def place_names():
    return sorted(name.text for name in ElementTree.parse(public_map).findall(".//*[@class='names']/*"))


herd = services.invent_herd()

# With no policy there's only a report, and only its owner can read it.
assert summarize("2026-06-30", herd, None) == 4
assert report.stat().st_mode & 0o777 == 0o600 and not public_map.exists()
assert "<td>DM-001</td><td>C1</td><td>2026-05-11 00:00</td>" in report.read_text("utf-8")

assert summarize("2026-06-30", herd, services.POLICY) == 0
assert square_count() == 82 and "DM-" not in public_map.read_text("utf-8")

assert summarize("2026-06-30", herd, services.POLICY, places=services.PLACES) == 0
assert square_count() == 82 and place_names() == sorted(services.POLICY["public_places"])
assert "<td>Old Crossing</td><td>Demo herd</td>" in report.read_text("utf-8")

everywhere = [{"name": "Everywhere", "south": -90, "west": -180, "north": 90, "east": 180}]
assert summarize("2026-06-30", herd, {**services.POLICY, "protected_areas": everywhere}) == 0
assert square_count() == 0

# Many places: 200 spots, 20 rivers of 1,000 points and a lake of 20,000, all among 100 animals.
places = [services.place(f"Spot {n}", "spot", n, [(61 + n % 10 * 0.4, -104 + n // 10 * 0.5)]) for n in range(200)]
places += [services.place(f"River {n}", "line", n, services.river(63 + n / 6, -104, 1000)) for n in range(20)]
places.append(services.place("Lake", "area", 0, services.shore(63, -98.5, 20_000)))
names = sorted(place["name"] for place in places)
hundred = services.invent_herd(collars=100, days=90, report_hours=[4])
started = time.monotonic()
assert summarize("2026-06-29", hundred, {**services.POLICY, "public_places": names}, places=places) == 0
assert time.monotonic() - started < 30
assert place_names() == names and "<td>Lake</td><td>Demo herd</td>" in report.read_text("utf-8")

# A large study: 200 collars that report hourly for seven months, or a million positions.
large = services.invent_herd(collars=200, days=214, report_hours=[1])
assert summarize("2026-10-31", large, services.POLICY) == 0
assert "<td>Whole season</td><td>201</td>" in report.read_text("utf-8")

# The same study, for a herd that has a quarter of its animals.
for fitting in large[0][:50]:
    fitting["herd"] = "ᖃᒪᓂᕐᔪᐊᖅ"
assert summarize("2026-10-31", large, services.POLICY, herd_name="ᖃᒪᓂᕐᔪᐊᖅ") == 0
assert "<td>Whole season</td><td>50</td>" in report.read_text("utf-8") and square_count() > 0
assert ">ᖃᒪᓂᕐᔪᐊᖅ herd: 2026-04-01 to " in public_map.read_text("utf-8")

# A long study: 100 collars that have reported every 4 hours for four years, or 900,000 positions.
fitted = datetime(2022, 5, 15, tzinfo=timezone.utc)
times = [(fitted + timedelta(hours=4 * step)).isoformat() for step in range(9048)]
fittings = [{"collar": f"C{n}", "animal": f"A{n}", "herd": "Beverly", "fitted": times[0]} for n in range(100)]
positions = [
    {"collar": f"C{n}", "time": time, "lat": 62 + 0.01 * n + 0.004 * abs(step % 2190 - 1095), "lon": -96.2}
    for step, time in enumerate(times)
    for n in range(100)
]
assert summarize("2026-05-31", (fittings, positions), services.POLICY, first_day="2026-05-01") == 0
assert report.read_text("utf-8").count("<td>186</td><td>0</td><td>0</td>") == 100
