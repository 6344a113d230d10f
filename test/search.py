#!/usr/bin/env python3
"""Searches in the built site, in Chromium. Page tests have no real workers, so only this shows how
long a search takes, and that the page stays usable meanwhile."""
import sys, time

sys.dont_write_bytecode = True
import chromium


def search(tab, name):
    """Returns how long the search took, and the longest that the page took to answer."""
    tab.click(".find")
    start, slowest = time.monotonic(), 0
    assert tab.text(".search").startswith("Searching")
    while True:
        asked = time.monotonic()
        outcome = tab.text(".search p")
        if not outcome.startswith("Searching"):
            print(f"{name}: {asked - start:.1f} s, answering within {slowest:.2f} s. {outcome}")
            return asked - start, slowest
        slowest = max(slowest, time.monotonic() - asked)
        time.sleep(0.1)


def largest_study():
    """It has 24 stages and 12 zones in the deepest shaft, and takes most of an hour."""
    ramps = [{"ramp": {"to": 1 + i % 2, "time": 75, "easing": 2}} for i in range(22)]
    moves = ramps[:11] + ["cruise"] + ramps[11:] + [{"ramp": {"to": 0, "time": 75, "easing": 2}}]
    zones = [{"id": i + 1, "name": f"Zone {i + 1}", "from": 300 * i, "to": 300 * i + 100,
              "limit": 3 + i, "binds": "both"} for i in range(12)]
    return {
        "plan": {"loading": 300, "dumping": 300, "changeover": 300,
                 "stages": [{"id": i + 1, "move": move} for i, move in enumerate(moves)]},
        "shaft": {"depth": 4000, "top_speed": 30, "zones": zones},
        "hoist": {"payload": 30, "skip_mass": 28, "turning_mass": 40, "rope_mass": 36,
                  "rope_stiffness": 440, "damping": 2, "rated_pull": 400, "peak_pull": 900,
                  "allowed_bounce": 900},
    }


def check(tab, url):
    tab.open(url)
    took, _ = search(tab, "Today")
    assert took <= 10 and tab.text(".search").startswith("Found 2 offers")

    tab.open(url, largest_study())
    tab.click(".find")
    time.sleep(1)
    tab.click(".progress button")
    assert tab.text(".search") == ""

    took, slowest = search(tab, "The largest study")
    assert slowest < took / 10 and tab.text(".search").startswith("Found")
    tab.click(".offer:last-child button")
    assert tab.text(".verdict").startswith("Accepted.") and not tab.text(".caution")

    # The availability has to reach the worker: at 100%, Today's first offer would still give 540.
    tab.run("localStorage.clear(); localStorage.availability = '75'; document.body.remove()")
    tab.open(url)
    took, _ = search(tab, "Today at 75%")
    assert took <= 10 and tab.text(".output .value") == "540 t/h"
    tab.click(".offer:first-child button")
    assert tab.text(".output .value") == "570 t/h"


chromium.run(check)
