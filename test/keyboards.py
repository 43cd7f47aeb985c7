#!/usr/bin/env python3
"""Plays the built page in Chromium, on keyboards of other layouts.

A page test can't send a key whose character and place differ from a US keyboard's, so this sends
them through Chromium's own debugging pipe.
"""
import functools
import http.server
import json
import os
import shutil
import signal
import subprocess
import sys
import tempfile
import threading
import unicodedata

ALT, CTRL, META, SHIFT = 1, 2, 4, 8

# The page gets a frame only when the test gives it one, so moves are exact to the tick.
FRAMES = """
let waiting = [], time = 0;
window.requestAnimationFrame = callback => waiting.push(callback);
window.frame = async milliseconds => {
  time += milliseconds;
  for (const callback of waiting.splice(0)) callback(time);
  await new Promise(resolve => setTimeout(resolve));
};
"""

SHOWN = """frame(0).then(() => ({
  time: document.querySelector("[role=timer]").textContent,
  state: document.querySelector(".state").textContent.split(" ")[0],
  held: [...document.querySelectorAll(".held")].map(pad => pad.className.match(/pad-(\\w+)/)[1]),
  is_muted: document.querySelector("[aria-label=Mute]").ariaPressed == "true",
  is_card_open: document.querySelector(".report-card") != null,
}))"""


class Game:
    def __init__(self, chromium, profile):
        (their_input, self.requests), (replies, their_output) = os.pipe(), os.pipe()
        self.process = subprocess.Popen(
            ["bash", "-c", f'exec "$@" 3<&{their_input} 4>&{their_output}', "bash", chromium,
             "--headless", "--no-sandbox", "--remote-debugging-pipe", "--window-size=800,600",
             "--disable-background-networking", f"--user-data-dir={profile}"],
            pass_fds=[their_input, their_output], stderr=subprocess.DEVNULL)
        os.close(their_output)
        self.replies, self.count, self.session = os.fdopen(replies, "rb"), 0, {}
        tab = self.call("Target.createTarget", url="about:blank")["targetId"]
        self.session = self.call("Target.attachToTarget", targetId=tab, flatten=True)
        self.call("Page.enable")
        self.call("Page.addScriptToEvaluateOnNewDocument", source=FRAMES)

    def call(self, method, **params):
        self.count += 1
        request = {"id": self.count, "method": method, "params": params, **self.session}
        os.write(self.requests, json.dumps(request).encode() + b"\0")
        while True:
            message = b""
            while (byte := self.replies.read(1)) != b"\0":
                assert byte, "Chromium has stopped"
                message += byte
            reply = json.loads(message)
            if reply.get("id") == self.count:
                assert "error" not in reply, reply
                return reply["result"]

    def run(self, code):
        answer = self.call("Runtime.evaluate", expression=code, awaitPromise=True, returnByValue=True)
        assert "exceptionDetails" not in answer, answer
        return answer["result"].get("value")

    def open(self, url):
        self.call("Page.navigate", url=url)
        while not self.run("document.querySelector('.room') != null && waiting.length > 0"):
            pass
        # Starting halfway through a tick, rounding can't gain or lose one.
        self.run("frame(0).then(() => frame(4))")

    def close(self):
        self.session = {}
        self.call("Browser.close")
        self.process.wait()

    def down(self, key, code, modifiers=0, repeat=False):
        self.call("Input.dispatchKeyEvent", type="rawKeyDown", key=key, code=code,
                  modifiers=modifiers, autoRepeat=repeat)

    def up(self, key, code, modifiers=0):
        self.call("Input.dispatchKeyEvent", type="keyUp", key=key, code=code, modifiers=modifiers)

    def wait(self, tenths):
        self.run(f"(async () => {{ for (let i = 0; i < {tenths}; i++) await frame(100) }})()")

    def shown(self):
        return self.run(SHOWN)

    def click(self, selector):
        self.run(f"document.querySelector('{selector}')?.click()")

    def start_over(self):
        """Leaves him rigid at 4.0 s, with the sound on and the report card shut."""
        self.click("[aria-label=Mute][aria-pressed=true]")
        self.click(".report-card header button")
        if self.shown() == AT_REST:
            return
        self.click("[aria-label=Restart]")
        self.down("ArrowRight", "ArrowRight")
        self.wait(40)
        self.up("ArrowRight", "ArrowRight")


AT_REST = {"time": "4.0 s", "state": "Rigid", "held": [], "is_muted": False, "is_card_open": False}

# What each letter changes, as soon as its key is down.
EFFECTS = {
    "a": {"held": ["left"]}, "s": {"held": ["melt"]}, "d": {"held": ["right"]},
    "z": {"time": "1.0 s"}, "r": {"time": "0.0 s"}, "m": {"is_muted": True},
    "c": {"is_card_open": True},
}

failures = []


def expect(what, found, wanted):
    if found != wanted:
        failures.append(f"{what} gave {found}, and not {wanted}")


def expect_to_act_as(game, letter, key, code, modifiers=0):
    if game.shown() != AT_REST:
        game.start_over()
    game.down(key, code, modifiers)
    changes = {name: value for name, value in game.shown().items() if value != AT_REST[name]}
    expect(f"{key} ({code})", changes, EFFECTS.get(letter, {}))
    game.up(key, code, modifiers)
    expect(f"letting go of {key} ({code})", game.shown()["held"], [])


def test_reported_keys(game):
    for letter, key, code in [
        ("z", "я", "KeyZ"), ("r", "к", "KeyR"), ("m", "ь", "KeyM"), ("c", "с", "KeyC"),
        ("s", "s", "KeyD"), ("a", "a", "KeyQ"), ("d", "d", "KeyH"),
        (None, "q", "KeyA"), (None, ";", "KeyZ"),
    ]:
        expect_to_act_as(game, letter, key, code)


def test_release_as_another_character(game):
    for key, modifiers in [("S", SHIFT), ("ы", 0)]:
        game.down("s", "KeyS")
        game.wait(1)
        expect("s (KeyS)", game.shown()["state"], "Runny")
        game.up(key, "KeyS", modifiers)
        game.wait(1)
        expect(f"letting go of s as {key}", game.shown()["state"], "Rigid")


# What each layout types in the three rows of letters.
LAYOUTS = {
    "US": "qwertyuiop asdfghjkl; zxcvbnm,./",
    "AZERTY": "azertyuiop qsdfghjklm wxcvbn,;:!",
    "QWERTZ": "qwertzuiop asdfghjklö yxcvbnm,.-",
    "Dvorak": "',.pyfgcrl aoeuidhtns ;qjkxbmwvz",
    "Colemak": "qwfpgjluy; arstdhneio zxcvbkm,./",
    "Turkmen": "äwertyuiop asdfghjklň züçýbnm,./",
    "Russian": "йцукенгшщз фывапролдж ячсмитьбю.",
    "Greek": ";ςερτυθιοπ ασδφγηξκλ΄ ζχψωβνμ,./",
    "Hebrew": "/'קראטוןםפ שדגכעיחלךף זסבהנמצתץ.",
    "Hindi": "ौैाीूबहगदज ोे्िुपरकतच ॆंमनवलस,.य",
}

CODES = {";": "Semicolon", ",": "Comma", ".": "Period", "/": "Slash"}

# Each key's character and code, and what's in its place on a US keyboard.
EVERY_KEY = sorted({
    (key, CODES.get(place, f"Key{place.upper()}"), place)
    for layout in LAYOUTS.values()
    for key, place in zip(layout, LAYOUTS["US"], strict=True) if place != " "
})


def letter_for(key, place):
    """README.md's rule."""
    if "a" <= key <= "z":
        return key
    return place if unicodedata.category(key)[0] in "LM" else None


def test_every_key_of_every_layout(game):
    for key, code, place in EVERY_KEY:
        letter = letter_for(key, place)
        expect_to_act_as(game, letter, key, code)
        if letter in EFFECTS:
            # Without Shift, a capital is what Caps Lock types.
            for modifiers in [0, SHIFT]:
                expect_to_act_as(game, letter, key.upper(), code, modifiers)
            for modifiers in [ALT, CTRL, META]:
                expect_to_act_as(game, None, key, code, modifiers)


def test_keys_that_type_no_letter(game):
    for letter in EFFECTS:
        for key in ["Dead", "Delete", "Unidentified", "7", "٧", "€", "«", "😀"]:
            expect_to_act_as(game, None, key, f"Key{letter.upper()}")


def test_layout_changes_while_a_key_is_down(game):
    for key, code, place in EVERY_KEY:
        if letter_for(key, place) in ["a", "s", "d"]:
            for other in [other for other, its_code, _ in EVERY_KEY if its_code == code]:
                game.down(key, code)
                game.down(other, code, repeat=True)
                game.up(other.upper(), code, SHIFT)
                expect(f"{key} ({code}), let go as {other}", game.shown(), AT_REST)


def test_keys_that_are_let_go_under_meta(game):
    """A Mac doesn't report these, so none may outlast Meta there. Elsewhere they're still down."""
    for platform, is_still_down in [("MacIntel", False), ("Win32", True)]:
        game.call("Emulation.setUserAgentOverride", userAgent="", platform=platform)
        for key, code in [("a", "KeyA"), ("ы", "KeyS"), (" ", "Space"), ("ArrowRight", "ArrowRight")]:
            game.down(key, code)
            game.down("Meta", "MetaLeft", META)
            game.up("Meta", "MetaLeft")
            expect(f"holding {code} on {platform}", game.shown()["held"] != [], is_still_down)
            game.up(key, code)


class Site(http.server.SimpleHTTPRequestHandler):
    def log_message(self, *_):
        pass


def main():
    names = [os.environ.get("CHROME_PATH"), os.environ.get("CHROME"), "chromium", "google-chrome"]
    chromium = next(filter(None, map(shutil.which, filter(None, names))), None)
    if chromium is None:
        sys.exit("This needs Chromium, as the page's tests do.")

    # If this ends the script, Chromium stops too, since its pipe closes.
    signal.alarm(300)
    site = functools.partial(Site, directory=os.environ["SITE"])
    server = http.server.ThreadingHTTPServer(("127.0.0.1", 0), site)
    threading.Thread(target=server.serve_forever, daemon=True).start()
    with tempfile.TemporaryDirectory(ignore_cleanup_errors=True) as profile:
        game = Game(chromium, profile)
        game.open(f"http://127.0.0.1:{server.server_port}")
        for name, test in globals().items():
            if name.startswith("test_"):
                game.start_over()
                test(game)
        game.close()

    if failures:
        sys.exit("\n".join(failures + [f"{len(failures)} checks failed"]))


main()
