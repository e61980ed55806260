#!/usr/bin/env -S python3 -B
"""A long press on the shade button never opens the browser's menu, and keeps the shade down."""
from support.chromium import open_tab

IS_DOWN = "document.querySelector('.shade').ariaPressed == 'true'"


def is_menu_refused(tab, selector):
    """Sends the request for a menu that a phone makes when a finger has rested for a while."""
    return not tab.run(f"""
        document.querySelector('{selector}').dispatchEvent(new PointerEvent(
            'contextmenu', {{bubbles: true, cancelable: true, pointerType: 'touch'}}))""")


with open_tab() as tab:
    tab.send("Emulation.setDeviceMetricsOverride", width=390, height=800, deviceScaleFactor=1, mobile=True)
    tab.send("Emulation.setTouchEmulationEnabled", enabled=True)
    tab.visit("/?ring=tour-6")
    assert not is_menu_refused(tab, "h1"), "the rest of the page has lost its menu"

    box = tab.run("document.querySelector('.shade').getBoundingClientRect().toJSON()")
    finger = {"x": box["x"] + box["width"] / 2, "y": box["y"] + box["height"] / 2}
    tab.send("Input.dispatchTouchEvent", type="touchStart", touchPoints=[finger])
    tab.wait_until(IS_DOWN)
    for part in [".shade", ".shade span", ".shade svg"]:
        assert is_menu_refused(tab, part), f"a long press on {part} opens the browser's menu"

    skips = int(tab.run("document.querySelector('#skips').textContent"))
    tab.wait_until(f"document.querySelector('#skips').textContent >= {skips + 2}")
    assert tab.run(IS_DOWN), "the shade lifted while the finger was down"
    tab.send("Input.dispatchTouchEvent", type="touchEnd", touchPoints=[])
    tab.wait_until(f"!({IS_DOWN})")
