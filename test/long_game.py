#!/usr/bin/env -S python3 -B
"""With 20 games of 20,000 visits kept, one comes back, saving a visit fits in a frame, and a win
can be taken back."""
import statistics

from support.chromium import open_tab
from support.kept_games import LIT, SHADED, keep

VISITS = 20_000
FRAME_MS = 1000 / 60
CODES = ["tour-12"] + [f"easy-{seed}" for seed in range(19)]

with open_tab() as tab:
    tab.visit("/?ring=tour-1")
    for code in CODES:
        # Watching never wins, and a skip turns no card, so this game can be played on any ring.
        keep(tab, code, [LIT] * (VISITS - 8) + [SHADED] * 8, hint="spent", guesses=[[0, True]])

    tab.visit("/?ring=tour-12")
    assert tab.text("#skips") == "8"
    times = [tab.milliseconds_to_click(label) for label in ["Skip", "Light"] * 20]
    print(f"a visit took {statistics.median(times):.1f} ms, and at worst {max(times):.1f} ms")
    assert statistics.median(times) < FRAME_MS

    left = tab.text(".stage"), tab.text(".ledger")
    tab.visit("/?ring=tour-12")
    assert (tab.text(".stage"), tab.text(".ledger")) == left and tab.text("#skips") == "28"

    print(f"Rings took {tab.milliseconds_to_click('Rings'):.1f} ms to open")
    assert tab.run("document.querySelectorAll('.unfinished').length") == len(CODES)

    # After this many skips the lamp is at Blue, whose light wins.
    keep(tab, "tour-1", [SHADED] * (VISITS - 1))
    tab.visit("/?ring=tour-1")
    for label, skips in [("Back", "19999"), ("Undo skip", "19998")]:
        tab.click("Light")
        tab.wait_until("document.querySelector('.victory button:enabled')")
        print(f"{label} took {tab.milliseconds_to_click(label):.1f} ms to take back a win")
        tab.visit("/?ring=tour-1")
        assert (tab.text("#skips"), tab.text("#best")) == (skips, "19999")
