#!/usr/bin/env -S python3 -B
"""With 20 games of 20,000 visits kept, one comes back, and saving a visit fits in a frame."""
import base64
import json
import statistics
import zlib

from support.chromium import open_tab

VISITS = 20_000
FRAME_MS = 1000 / 60
CODES = ["tour-12"] + [f"easy-{seed}" for seed in range(19)]


def kept_text(code):
    """Watching never wins, and a skip turns no card, so this game can be played on any ring."""
    visits = base64.b64encode(bytes([0] * (VISITS - 8) + [1] * 8)).decode()
    body = json.dumps({"visits": visits, "hint": "spent", "pencil": {"guesses": [[0, True]]}})
    return f"{zlib.crc32((code + body).encode())} {body}"


def milliseconds_to_click(tab, label):
    return tab.run(f"""(async () => {{
        const button = [...document.querySelectorAll('button')].find(it => it.textContent == '{label}')
        await new Promise(requestAnimationFrame)
        const start = performance.now()
        button.click()
        await null
        return performance.now() - start
    }})()""")


with open_tab() as tab:
    tab.visit("/?ring=tour-1")
    for code in CODES:
        tab.run(f"localStorage['liars-carousel.game.{code}'] = {json.dumps(kept_text(code))}")

    tab.visit("/?ring=tour-12")
    assert tab.text("#skips") == "8"
    times = [milliseconds_to_click(tab, label) for label in ["Skip", "Light"] * 20]
    print(f"a visit took {statistics.median(times):.1f} ms, and at worst {max(times):.1f} ms")
    assert statistics.median(times) < FRAME_MS

    left = tab.text(".stage"), tab.text(".ledger")
    tab.visit("/?ring=tour-12")
    assert (tab.text(".stage"), tab.text(".ledger")) == left and tab.text("#skips") == "28"

    print(f"Rings took {milliseconds_to_click(tab, 'Rings'):.1f} ms to open")
    assert tab.run("document.querySelectorAll('.unfinished').length") == len(CODES)
