#!/usr/bin/env -S python3 -B
"""On a phone of 360 by 640, larger text cuts off no button. A page test can't set the text's size."""
from support.chromium import open_tab

WIDTH, HEIGHT = 360, 640


def set_text_size(tab, pixels):
    tab.send("Page.setFontSizes", fontSizes={"standard": pixels})
    tab.wait_until(f"getComputedStyle(document.documentElement).fontSize == '{pixels}px'")


def boxes(tab, selector):
    return tab.run(f"""[...document.querySelectorAll('{selector}')]
        .filter(part => part.checkVisibility())
        .map(part => ({{...part.getBoundingClientRect().toJSON(), name: part.ariaLabel ?? part.textContent}}))""")


def check_sides(tab, where):
    cut = [box["name"] for box in boxes(tab, "button") if box["left"] < 0 or box["right"] > WIDTH]
    assert not cut, f"{where}, these run off the side: {cut}"


def check_win_fits(tab, where):
    parts = boxes(tab, ".carousel, .victory button")
    assert len(parts) == 7
    cut = [box["name"][:20] for box in parts if box["top"] < 0 or box["bottom"] > HEIGHT]
    assert not cut, f"{where}, these are above or below the screen: {cut}"


def win(tab, code, keys):
    tab.visit(f"/?ring={code}")
    tab.press(keys)
    tab.wait_until("document.querySelector('.victory button:enabled')")


with open_tab() as tab:
    tab.send("Emulation.setDeviceMetricsOverride", width=WIDTH, height=HEIGHT, deviceScaleFactor=1, mobile=True)
    tab.send("Emulation.setTouchEmulationEnabled", enabled=True)
    tab.send("Emulation.setEmulatedMedia", features=[{"name": "prefers-reduced-motion", "value": "reduce"}])
    tab.visit("/")

    set_text_size(tab, 20)
    win(tab, "tour-6", "sllllsllslsllsl")
    check_win_fits(tab, "at 20 px")

    set_text_size(tab, 24)
    win(tab, "tour-6", "sllllsllslsllsl")
    check_sides(tab, "at 24 px")
