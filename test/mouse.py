#!/usr/bin/env python3
"""Drags a corner of the speed chart with each mouse button. Page tests have only the left one."""
import sys

sys.dont_write_bytecode = True
import chromium


def drag(tab, button):
    box = tab.run("""document.querySelector('[aria-label="Start of 8. Brake"]')
        .getBoundingClientRect().toJSON()""")
    x, y = box["x"] + box["width"] / 2, box["y"] + box["height"] / 2
    for step, left in [("mousePressed", 0), ("mouseMoved", 20), ("mouseReleased", 20)]:
        tab.call("Input.dispatchMouseEvent", type=step, x=x - left, y=y, button=button, clickCount=1)


def check(tab, url):
    tab.open(url)
    figures = tab.text(".figures")
    drag(tab, "middle")
    assert tab.text(".figures") == figures and tab.run("localStorage.draft") is None
    drag(tab, "left")
    assert tab.run("localStorage.draft") is not None


chromium.run(check)
