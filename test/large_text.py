#!/usr/bin/env -S python3 -B
"""On a phone of 360 by 640, larger text cuts off no button. A page test can't set the text's size."""
from support.chromium import open_tab

WIDTH, HEIGHT = 360, 640
FIVE_SKIP_WIN = "sllllsllslsllsl"  # On tour-6, as in site/src/samples.tests.


def set_text_size(tab, pixels):
    tab.send("Page.setFontSizes", fontSizes={"standard": pixels})
    tab.wait_until(f"getComputedStyle(document.documentElement).fontSize == '{pixels}px'")


def boxes(tab, selector):
    return tab.run(f"""[...document.querySelectorAll('{selector}')]
        .filter(part => part.checkVisibility())
        .map(part => ({{...part.getBoundingClientRect().toJSON(), name: part.ariaLabel ?? part.textContent}}))""")


def check_sides(tab, where):
    cut = [box["name"] for box in boxes(tab, "button") if box["left"] < 0 or box["right"] > WIDTH]
    assert not cut, f"{where}, these run off the side: {cut}"
    spilling = tab.run("""[...document.querySelectorAll('button:not(.plain), dialog')]
        .filter(part => part.scrollWidth > part.clientWidth).map(part => part.textContent.slice(0, 30))""")
    assert not spilling, f"{where}, these are too narrow for what's in them: {spilling}"


def check_win_fits(tab, where):
    parts = boxes(tab, ".carousel, .victory button")
    assert len(parts) == 7
    cut = [box["name"][:20] for box in parts if box["top"] < 0 or box["bottom"] > HEIGHT]
    assert not cut, f"{where}, these are above or below the screen: {cut}"


def check_all_screens(tab, pixels, where):
    # These wins have each remark and a longer heading. The last is made with the page scrolled down.
    wins = [("tour-1", "sl"), ("tour-1", "hsl"), ("tour-1", "s" * 13 + "l"), ("tour-6", FIVE_SKIP_WIN)]
    for code, keys in wins:
        tab.visit(f"/?ring={code}")
        tab.press(keys[:-1])
        if code == "tour-6":
            tab.run("scrollTo(0, 1e6)")
        tab.press(keys[-1])
        tab.wait_until("document.querySelector('.victory button:enabled')")
        check_sides(tab, f"{where}, in a win")
        if pixels <= 20:
            check_win_fits(tab, f"{where}, after {keys}")

    # Each step leads to a screen that has this part. The first has a notice and a hint too.
    for step, part in [
        (lambda: (tab.press("vfh"), tab.visit("/?ring=tour-6")), ".toast"),
        (lambda: tab.press("sslv"), ".slips button"),
        (lambda: tab.click("Play from here"), "dialog.confirm"),
        (lambda: (tab.click("Cancel"), tab.press("w")), ".best-way"),
        (lambda: tab.click("Rings"), ".unfinished"),
        (lambda: (tab.visit("/?ring=tour-6"), tab.press("r"), tab.click("How to play")), "dialog .sides"),
        (lambda: tab.visit("/?ring=tour-12"), ".shade"),
    ]:
        step()
        tab.wait_until(f"document.querySelector('{part}')")
        check_sides(tab, f"{where}, with {part}")


with open_tab() as tab:
    tab.send("Emulation.setDeviceMetricsOverride", width=WIDTH, height=HEIGHT, deviceScaleFactor=1, mobile=True)
    tab.visit("/")

    # Buttons are larger under a finger, and keys are listed only without one.
    for is_touch, sizes in [(False, [20, 24]), (True, [17, 18, 19, 20, 22, 24])]:
        tab.send("Emulation.setTouchEmulationEnabled", enabled=is_touch)
        for pixels in sizes:
            set_text_size(tab, pixels)
            check_all_screens(tab, pixels, f"at {pixels} px, {'by touch' if is_touch else 'by mouse'}")
