#!/usr/bin/env python3
"""Loads the built page while a second tab keeps the browser's storage busy."""
import concurrent.futures
import functools
import json
import random
import sys
import time

sys.dont_write_bytecode = True
from chromium import Tab, expect, fresh_browser

LOOKING = "Looking for your journeys…"
WITHOUT = "Play without them"
COAT_OPENING = ["The Coat", "Breath 0, par 4", "Take the wager"]
MISER_OPENING = ["The Miser", "Breath 0, par 8", "Take the wager"]
TOLL_BRIDGE = ["The toll bridge", "Breath 7, par 8", "Walk on"]


class Storage(Tab):
    """A tab on the same site that doesn't run the game."""

    def __init__(self, browser):
        super().__init__(browser, "/licenses.txt")

    def with_files(self, mode, script):
        return self.run(f"""new Promise(done => indexedDB.open("stet-files/").onsuccess = opened => {{
          const files = opened.target.result.transaction("files", "{mode}").objectStore("files")
          {script}
        }})""")

    # A transaction lasts for as long as it has a request waiting, and all others wait behind it.
    def hold(self):
        self.with_files("readwrite", """window.isHeld = true
          const hold = () => { if (isHeld) files.count().onsuccess = hold; done() }
          files.count().onsuccess = hold""")

    def release(self):
        """Gives what's stored, once all that was waiting has had its turn."""
        self.run("isHeld = false")
        self.contents()
        time.sleep(0.5)
        return self.contents()

    def contents(self):
        found = self.with_files("readonly", "files.getAll().onsuccess = e => done(e.target.result)")
        return {file["key"]: json.loads(file["body"]) for file in found}


def expect_at(tab, whereabouts):
    expect(lambda: tab.texts(".story h2, .breath, #go-on"), whereabouts)


def go_to_road(tab, number):
    tab.click("Road number")
    tab.press(f"{number}\r")
    expect(lambda: tab.texts(".road-number"), [f"Road {number}"])


def skip(tab):
    """On a slow machine, the wait may be over already."""
    tab.run("""{ const button = document.getElementById("go-on")
      if (button.textContent == "Skip") button.click() }""")


def play_stops(tab, stops):
    """Each stop is the keys that make its weather."""
    for keys in stops:
        tab.press("n" + keys)
        skip(tab)
        tab.press("n")
        skip(tab)
        expect(lambda: tab.texts("#go-on"), ["Walk on"])


def keep_a_journey(browser):
    """Leaves road 37 remembered and Crake at the toll bridge. Gives what was stored by then, too."""
    tab = Tab(browser, "/")
    go_to_road(tab, 37)
    tab.click("The Miser")
    play_stops(tab, ["gw", "gss", "gw"])
    storage = Storage(browser)
    expect(lambda: len(storage.contents().get("journeys/The Miser", {}).get("weathers", [])), 3)
    return tab, storage, storage.contents()


def reload_while_busy(browser):
    tab, storage, before = keep_a_journey(browser)
    storage.hold()
    tab.reload()
    expect(lambda: len(tab.texts("main")), 1)
    return tab, storage, before


def seconds_until_shown(tab, *deadlines):
    """How long after the load each text appears, or None if it misses its deadline."""
    return tab.run(f"""Promise.all({json.dumps(deadlines)}.map(([text, seconds]) =>
      new Promise(done => {{
        const look = () => document.body.innerText.includes(text) && done(performance.now() / 1000)
        new MutationObserver(look).observe(document, {{childList: true, characterData: true, subtree: true}})
        look()
        setTimeout(done, seconds * 1000, null)
      }})))""")


def the_page_waits_and_then_opens_as_usual(browser):
    tab, storage, before = reload_while_busy(browser)
    tab.press("ngh")
    looking, without = seconds_until_shown(tab, (LOOKING, 2), (WITHOUT, 6))
    assert looking and looking >= 1 and without and without >= 5, (looking, without)
    tab.press("nghnn")
    assert tab.texts("button, input, canvas") == [WITHOUT]

    assert storage.release() == before
    expect_at(tab, TOLL_BRIDGE)
    assert tab.run("document.activeElement.id") == "go-on"
    assert LOOKING not in tab.texts("body")[0]
    tab.click("The Open Road")
    expect(tab.address, "/?road=37")


def playing_without_the_journeys_leaves_them_alone(browser):
    tab, storage, before = reload_while_busy(browser)
    tab.click(WITHOUT)
    expect_at(tab, COAT_OPENING)
    tab.click("The Open Road")
    expect(tab.address, "/?road=1")
    tab.click("The Miser")
    expect_at(tab, MISER_OPENING)
    play_stops(tab, [""])

    assert storage.release() == before
    expect_at(tab, ["Crake’s orchard", "Breath 0, par 8", "Walk on"])
    tab.click("Start over")
    assert storage.contents() == before
    tab.reload()
    expect_at(tab, TOLL_BRIDGE)
    tab.click("The Open Road")
    expect(tab.address, "/?road=37")


def press_at_random(tab, rng):
    for _ in range(60):
        control = rng.choice(["The Coat", "The Miser", "The Open Road", "Start over", "Step back"])
        if rng.random() < 0.8:
            tab.press(rng.choice("nnnnngswbh"))
        elif place := tab.find(control):
            tab.click_at(**place)


def without_wins(contents):
    return {key: value for key, value in contents.items() if not key.startswith("wins/")}


def nothing_that_is_pressed_changes_what_was_never_read(browser, seed):
    rng, gives_up = random.Random(seed), seed % 2 == 1
    tab, storage, before = reload_while_busy(browser)
    press_at_random(tab, rng)
    if gives_up:
        tab.click(WITHOUT)
        press_at_random(tab, rng)

    assert without_wins(storage.release()) == before, seed
    if gives_up:
        press_at_random(tab, rng)
        assert without_wins(storage.contents()) == before, seed
        tab.visit("/")
    expect_at(tab, TOLL_BRIDGE)


def a_late_answer_is_never_used(browser):
    tab, storage, before = reload_while_busy(browser)
    tab.visit("/?road=5")
    tab.click(WITHOUT)
    expect(lambda: tab.texts(".title"), ["Road 5"])
    play_stops(tab, ["g"])
    storage.release()
    tab.click("The Miser")
    expect_at(tab, MISER_OPENING)
    tab.click("The Open Road")
    expect(lambda: tab.texts(".title"), ["Road 5"])
    assert storage.contents() == before


def a_win_without_the_journeys_is_saved_once_storage_answers(browser):
    tab, storage, before = reload_while_busy(browser)
    tab.click(WITHOUT, "The Miser")
    play_stops(tab, ["gw", "gss", "gw", "g"])
    tab.press("n")
    skip(tab)
    expect(lambda: tab.texts(".verdict h2"), ["The wager is won"])
    storage.release()
    expect(storage.contents, {**before, "wins/The Miser/8": {"title": "The Miser", "breath": 8}})


def an_address_counts_as_it_does_in_a_quick_load(browser):
    tab, storage, _ = reload_while_busy(browser)
    tab.visit("/?road=501")
    expect(lambda: tab.texts("[role=status]"), [LOOKING])
    tab.press("n")
    storage.release()
    expect_at(tab, TOLL_BRIDGE)
    assert tab.texts("#refusal p") == ["Choose a road from 1 to 500."]

    storage.hold()
    tab.visit("/?road=5")
    expect(lambda: tab.texts("[role=status]"), [LOOKING])
    storage.release()
    expect(lambda: tab.texts(".title"), ["Road 5"])
    expect(lambda: storage.contents()["open/road"], "Road 5")


def a_page_that_was_refused_plays_on_and_saves_over_nothing(browser):
    tab, storage, before = keep_a_journey(browser)
    tab.call("Page.addScriptToEvaluateOnNewDocument",
             source="indexedDB.open = () => { throw new DOMException('', 'SecurityError') }")
    tab.reload()
    expect_at(tab, COAT_OPENING)
    go_to_road(tab, 9)
    tab.click("The Miser")
    play_stops(tab, ["g"])
    tab.click("The Open Road")
    expect(tab.address, "/?road=9")
    tab.click("The Miser")
    expect_at(tab, ["Crake’s orchard", "Breath 1, par 8", "Walk on"])
    asks_first = "!dispatchEvent(new Event('beforeunload', {cancelable: true}))"
    assert tab.run(asks_first)

    tab.run("delete indexedDB.open")
    play_stops(tab, ["g"])
    assert storage.release() == before
    tab.click("Start over")
    assert storage.release() == before and not tab.run(asks_first)


CASES = [
    *(functools.partial(nothing_that_is_pressed_changes_what_was_never_read, seed=seed)
      for seed in range(4)),
    the_page_waits_and_then_opens_as_usual,
    playing_without_the_journeys_leaves_them_alone,
    a_late_answer_is_never_used,
    a_win_without_the_journeys_is_saved_once_storage_answers,
    an_address_counts_as_it_does_in_a_quick_load,
    a_page_that_was_refused_plays_on_and_saves_over_nothing,
]


def run(case):
    with fresh_browser() as browser:
        case(browser)


with concurrent.futures.ThreadPoolExecutor(max_workers=3) as pool:
    list(pool.map(run, CASES))
