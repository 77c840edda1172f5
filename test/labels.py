#!/usr/bin/env python3
"""Reads back the labels of the rings, the dial, the scale bar and the districts, from the built site.

A page test sees only the canvas's pixels. So this records the calls that paint it in Chromium,
and measures each label against a street and a petal whose lengths are known.
"""
import http.server
import json
import math
import os
import pathlib
import queue
import re
import shutil
import signal
import subprocess
import tempfile
import threading

# Each town is one street to the east, of so many meters. Then come its rings' labels.
CASES = [
    (800, ["600 m", "800 m"]),
    (1700, ["1.5 km"]),
    (26, ["20 m"]),
    (99_000, ["60 km", "80 km"]),
    (0.7, ["0.6 m"]),
    # Degrees that are pasted as meters make towns this small.
    (0.017, ["0.015 m"]),
    (0.0009, ["0.0006 m", "0.0008 m"]),
]

# The first town has districts too, whose corners are in lengths of its street. Two have one outline,
# one is too small for its name, and one reaches far out of view.
SQUARE = [(0.1, -0.2), (0.5, -0.2), (0.5, 0.2), (0.1, 0.2)]
DISTRICTS = {
    "Mill": SQUARE,
    "Twin": SQUARE,
    "The smallest of all": [(0.7, 0.1), (0.72, 0.1), (0.71, 0.12)],
    "Shire": [(0.8, -50), (50, -50), (50, 50), (0.8, 50)],
}

# This runs before the page's own script. It saves the next town, and reports its picture.
RECORDER = """
const index = Number(location.hash.slice(1)), towns = TOWNS
localStorage.setItem("town", JSON.stringify(towns[index]))
let calls = [], timer
for (const name of ["fillRect", "moveTo", "lineTo", "arc", "bezierCurveTo", "fillText"]) {
  const real = CanvasRenderingContext2D.prototype[name]
  CanvasRenderingContext2D.prototype[name] = function (...args) {
    if (name == "fillRect") {  // Every picture begins with its background.
      calls = []
      clearTimeout(timer)
      timer = setTimeout(() => report(this.canvas), 200)
    }
    if (this.getLineDash().length == 0) calls.push([name, ...args])  // Only outlines are dashed.
    return real.apply(this, args)
  }
}
async function report(canvas) {
  if (canvas.width != canvas.parentElement.clientWidth) return  // It's yet to be fitted.
  await fetch(`/${index}`, { method: "POST", body: JSON.stringify(calls) })
  if (index + 1 < towns.length) { location.hash = index + 1; location.reload() }
}
"""

site = pathlib.Path(os.environ["SITE"])
pictures = [queue.Queue() for _ in CASES]


def town(meters):
    street = {"from": {"x": 0, "y": 0}, "to": {"x": round(meters * 1e6), "y": 0}}
    districts = [
        {"name": name, "outline": [{"x": round(x * meters * 1e6), "y": round(y * meters * 1e6)} for x, y in corners]}
        for name, corners in DISTRICTS.items()
        if meters == CASES[0][0]
    ]
    return {"name": "Test", "segments": [street], "latitude": 41, "districts": districts}


class Handler(http.server.SimpleHTTPRequestHandler):
    def __init__(self, *args):
        super().__init__(*args, directory=site)

    def do_GET(self):
        if self.path == "/":
            page = (site / "index.html").read_text()
            self.reply("text/html", page.replace("<script", '<script src="/recorder.js"></script><script', 1))
        elif self.path == "/recorder.js":
            self.reply("text/javascript", RECORDER.replace("TOWNS", json.dumps([town(case[0]) for case in CASES])))
        else:
            super().do_GET()

    def do_POST(self):
        pictures[int(self.path[1:])].put(json.loads(self.rfile.read(int(self.headers["Content-Length"]))))
        self.reply("text/plain", "")

    def reply(self, content_type, text):
        self.send_response(200)
        self.send_header("Content-Type", f"{content_type}; charset=utf-8")
        self.end_headers()
        self.wfile.write(text.encode())

    def log_message(self, *args):
        pass


def meters_in(label):
    number, unit = label.split()
    return float(number) * {"m": 1, "km": 1000}[unit]


def check(calls, meters, ring_labels):
    def strokes(name):
        """Where each such stroke starts and ends."""
        pairs = zip(calls, calls[1:])
        return [(move[1:], call[-2:]) for move, call in pairs if (move[0], call[0]) == ("moveTo", name)]

    # The map is painted first, so the first label is the bar's.
    labels = [(call[1], call[2:]) for call in calls if call[0] == "fillText" and re.search(" k?m$", call[1])]
    assert [text for text, _ in labels[1:]] == ring_labels, (meters, labels)

    # Which round number the bar has depends on the window's size.
    (street, bar), bar_label = strokes("lineTo")[:2], labels[0][0]
    assert re.fullmatch(r"(0\.0*)?[125]0* k?m", bar_label), (meters, bar_label)
    assert 44 <= math.dist(*bar) <= 110, (meters, bar)
    assert math.isclose(math.dist(*bar) / math.dist(*street), meters_in(bar_label) / meters), (meters, bar)
    assert math.dist(labels[0][1], [(a + b) / 2 for a, b in zip(*bar)]) < 15, (meters, labels[0], bar)

    center, tip = strokes("bezierCurveTo")[0]
    rings = [call[3] for call in calls if call[0] == "arc" and call[1:3] == center]
    for text, place in labels[1:]:
        radius = math.dist(center, tip) * meters_in(text) / meters
        assert math.isclose(math.dist(center, place), radius), (meters, text, place)
        assert any(math.isclose(ring, radius) for ring in rings), (meters, text, rings)

    # The dial's labels go clockwise from north, and the screen's y grows downward.
    dial = {call[1]: call[2:] for call in calls if call[0] == "fillText"}
    for degrees in range(0, 360, 30):
        x, y = dial[f"{degrees}°" if degrees % 90 else "NESW"[degrees // 90]]
        assert round(math.degrees(math.atan2(x - center[0], center[1] - y))) % 360 == degrees, (degrees, x, y)


def check_names(calls, meters):
    names = {call[1]: call[2:] for call in calls if call[0] == "fillText" and call[1] in DISTRICTS}
    assert list(names) == (list(DISTRICTS) if meters == CASES[0][0] else []), (meters, names)
    if not names:
        return

    (_, west, level), (_, east, _) = next((a, b) for a, b in zip(calls, calls[1:]) if (a[0], b[0]) == ("moveTo", "lineTo"))
    at = {name: ((x - west) / (east - west), (level - y) / (east - west)) for name, (x, y) in names.items()}
    for name in ["Mill", "Twin"]:
        assert math.isclose(at[name][0], 0.3) and abs(at[name][1]) < 0.2, at
    assert abs(names["Mill"][1] - names["Twin"][1]) >= 19, names
    assert math.dist(at["The smallest of all"], (0.71, 0.12)) < 0.05, at
    assert 0.8 < at["Shire"][0] < 1.06 and 0 < names["Shire"][1] < level, at


def main():
    server = http.server.ThreadingHTTPServer(("127.0.0.1", 0), Handler)
    threading.Thread(target=server.serve_forever, daemon=True).start()
    chromium = os.environ.get("CHROME_PATH") or os.environ.get("CHROME") or shutil.which("chromium")
    assert chromium, "Chromium has to be on PATH, or named by CHROME_PATH."
    with tempfile.TemporaryDirectory(ignore_cleanup_errors=True) as profile:
        # Chromium's own sandbox doesn't start for root.
        flags = ["--no-sandbox"] if os.geteuid() == 0 else []
        flags += ["--headless", "--window-size=1400,1000", "--force-prefers-reduced-motion"]
        flags += ["--disable-background-networking", f"--user-data-dir={profile}"]
        browser = subprocess.Popen(
            [chromium, *flags, f"http://127.0.0.1:{server.server_port}/"],
            stdout=subprocess.DEVNULL,
            stderr=subprocess.DEVNULL,
            start_new_session=True,
        )
        try:
            for picture, case in zip(pictures, CASES):
                calls = picture.get(timeout=60)
                check(calls, *case)
                check_names(calls, case[0])
        finally:
            os.killpg(browser.pid, signal.SIGKILL)
            browser.wait()


main()
