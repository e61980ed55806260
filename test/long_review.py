#!/usr/bin/env -S python3 -B
"""A review of 20,000 visits opens within a second, and its slips can all be reached."""
from support.chromium import open_tab
from support.kept_games import SHADED, keep

REVIEW = "Review (counts as a hint)"
ROWS = "[...document.querySelectorAll('.slips .row-link')]"


def milliseconds_to_draw(tab, label):
    return tab.milliseconds_to_click(label, until_drawn=True)


def wait_for_current_slip(tab, label):
    """Waits until this slip is the one that's marked, and its row is in view in the list."""
    tab.wait_until(f"""(() => {{
        const link = document.querySelector('.slips [aria-current]')
        const [row, list] = [link, document.querySelector('.slips')].map(it => it.getBoundingClientRect())
        return link.ariaLabel == '{label}' && list.top <= row.top && row.bottom <= list.bottom
    }})()""")


with open_tab() as tab:
    tab.send("Emulation.setDeviceMetricsOverride", width=1366, height=700, deviceScaleFactor=1, mobile=False)
    tab.visit("/?ring=tour-2")
    for code in ["tour-1", "tour-12"]:
        keep(tab, code, [SHADED] * 20_000)

    # The largest ring has the largest chart.
    tab.visit("/?ring=tour-12")
    assert milliseconds_to_draw(tab, REVIEW) < 1000

    tab.visit("/?ring=tour-1")
    took = milliseconds_to_draw(tab, REVIEW)
    print(f"the review took {took:.0f} ms to open")
    assert took < 1000
    totals = tab.run("[...document.querySelectorAll('.totals dd')].map(it => it.textContent)")
    assert totals == ["1", "13,333", "20,000", "20,001"]
    wait_for_current_slip(tab, "Lap 1, Blue, a wasted skip, costing 2")

    # A click anywhere on a row chooses it, and Tab goes on to rows that weren't drawn at first.
    cell = tab.run("document.querySelectorAll('.slips tbody .name')[1].getBoundingClientRect().toJSON()")
    for kind in ["mousePressed", "mouseReleased"]:
        tab.send("Input.dispatchMouseEvent", type=kind, x=cell["x"], y=cell["y"], button="left", clickCount=1)
    wait_for_current_slip(tab, "Lap 1, Gold, a wasted skip, costing 1")
    assert tab.run(f"{ROWS}.length") < 200
    for _ in range(198):
        tab.send("Input.dispatchKeyEvent", type="keyDown", key="Tab", windowsVirtualKeyCode=9)
        tab.run("new Promise(requestAnimationFrame)")
    tab.send("Input.dispatchKeyEvent", type="keyDown", key="Enter", windowsVirtualKeyCode=13, text="\r")
    wait_for_current_slip(tab, "Lap 100, Gold, a wasted skip, costing 1")

    last = "Lap 6,667, Blue, a wasted skip, costing 2"
    tab.wait_until(f"(document.querySelector('.slips').scrollTop = 1e9, {ROWS}.at(-1).ariaLabel == '{last}')")
    tab.run(f"{ROWS}.at(-1).click()")
    wait_for_current_slip(tab, last)
    assert tab.text("#skips") == "19999"

    print(f"a jump took {milliseconds_to_draw(tab, 'Previous slip'):.0f} ms")
    wait_for_current_slip(tab, "Lap 6,666, Gold, a wasted skip, costing 1")

    for label in ["Step back", "Show the best way", "Step forward", "Close"]:
        print(f"{label} took {milliseconds_to_draw(tab, label):.0f} ms")
    assert tab.text("#skips") == "20000"
