"""Puts games in the browser's storage, as the page would have kept them."""
import base64
import json
import zlib

LIT, SHADED = 0, 1


def keep(tab, code, visits, hint="unasked", guesses=()):
    encoded = base64.b64encode(bytes(visits)).decode()
    body = json.dumps({"visits": encoded, "hint": hint, "pencil": {"guesses": guesses}})
    text = f"{zlib.crc32((code + body).encode())} {body}"
    tab.run(f"localStorage['liars-carousel.game.{code}'] = {json.dumps(text)}")
