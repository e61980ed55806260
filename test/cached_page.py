#!/usr/bin/env -S python3 -B
"""Back and Forward may bring a whole page out of the browser's cache, as it was, without loading it."""
from support.chromium import open_tab
from support.kept_games import SHADED, keep


def go_back(tab):
    tab.run("history.back()")
    tab.wait_until("window.isLeft")  # Only the cached page still has this.


with open_tab() as tab:
    tab.visit("/?ring=tour-6")
    tab.click("Skip")
    tab.visit("/?ring=tour-6&again")
    tab.click("Skip")
    tab.click("Hint")
    go_back(tab)
    tab.wait_until("document.querySelector('#hint')")
    assert tab.text("#skips") == "2", "Back gave back a skip"

    tab.click("Run")
    tab.visit("/?ring=tour-1")
    go_back(tab)
    tab.wait_until("document.querySelector('.lamp.paused')")
    assert tab.text("#skips") == "2" and "Picked up" in tab.text(".toasts")

    # A game that has only been watched stays just as the browser left it.
    tab.visit("/?ring=tour-7")
    tab.click("Light")
    awaited = tab.text(".next .name")
    tab.visit("/?ring=tour-1")
    go_back(tab)
    assert tab.text(".next .name") == awaited != "Red"

    # Coming back opens its ring, so the oldest of 21 other games goes.
    tab.visit("/?ring=tour-1")
    for seed in range(20):
        keep(tab, f"easy-{seed}", [SHADED])
    go_back(tab)
    tab.wait_until("document.querySelector('.toasts').textContent.includes('Pointing Fingers')")
