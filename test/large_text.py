#!/usr/bin/env python3
"""Every screen can be read and used on a phone, with its text or its zoom at up to 200%."""
import pathlib
import sys

sys.dont_write_bytecode = True
from support.chromium import open_tab, save_at

LAYOUT = (pathlib.Path(__file__).parent / "support/layout.js").read_text()

# Each is a width, a height and the text's size. Zooming in makes the window smaller.
PHONES = [(320, 568), (360, 640), (390, 740), (430, 850), (568, 320), (740, 360)]
WINDOWS = [(*phone, size) for phone in PHONES for size in [100, 112, 125, 150, 175, 200]]
WINDOWS += [(195, 370, 100), (328, 700, 100), (812, 375, 100)]

# Whole trips are made on one phone, with its text at 150% and 200%, and then zoomed to 200%.
TRIP_WINDOWS = [(390, 740, 150), (390, 740, 200), (195, 370, 100)]

SECOND_BUS = ["11:03 am at Union Depot, Route 21 Southbound, Monday", "11:18 am at Job Center"]

faults = []


def look(tab, screen):
    for window in WINDOWS:
        tab.resize(*window)
        found = tab.run(LAYOUT + "layoutFaults()")
        if found:
            faults.append(f"{screen}, in {window}: {len(found)} in all: {'; '.join(found[:3])}")

    tab.resize(1280, 800)


def press(tab, *labels):
    for label in labels:
        tab.press(label)


def try_every_screen(tab):
    tab.resize(1280, 800)

    # The longest slip is a trip home's, with four times on it and the news of a tap.
    tab.visit(save_at("home", "full", 11, wants_best=True))
    press(tab, "10:04 am at City Hall", "11:18 am at Job Center", "10:12 am at Union Depot, Route 4")
    press(tab, "12:01 pm at Union Depot, Route 21 Southbound, Saturday", "12:16 pm at Job Center")
    assert "was replaced" in tab.texts(".prompt")[0]
    look(tab, "a full trip home")
    press(tab, "Check my trip")
    look(tab, "its mistakes")
    press(tab, "Show me how")
    look(tab, "its worked answer")
    press(tab, "Try it myself")
    look(tab, "the notice that it's for practice")
    press(tab, "Progress")
    look(tab, "Progress")
    press(tab, "Start over")
    look(tab, "starting over")

    tab.visit(save_at("footnote", "small", 38, wants_best=True, checks_in_early=True))
    press(tab, "10:31 am", "11:06 am", "11:19 am")
    look(tab, "a small table with footnotes and a check-in time")
    press(tab, "Check my trip")
    look(tab, "a skipped footnote")

    for skill, size in [("reading", "small"), ("day", "full"), ("transfer", "small")]:
        tab.visit(save_at(skill, size, 5))
        look(tab, f"{skill}, {size}")

    tab.visit("a damaged save", first="delete window.speechSynthesis")
    press(tab, "Listen")
    tab.wait_for("document.querySelector('.apology')")
    look(tab, "a lost course, and no voice")

    last_question = save_at("home", "full", 11)
    last_question["progress"]["tracks"][-1]["right_on_full"] = 2
    tab.visit(last_question)
    press(tab, "10:44 am at City Hall", "10:52 am at Union Depot, Route 4", *SECOND_BUS, "Check my trip")
    assert tab.texts(".pass h2") == ["Ready to ride"]
    look(tab, "the end of the course")


def try_a_right_and_a_wrong_trip(tab, window):
    tab.resize(*window)
    tab.visit(save_at("home", "full", 11))
    assert tab.texts(".leaflet tr")[3] == "B 10:31 am 10:38 am 10:44 am 10:52 am 11:00 am"
    press(tab, "10:44 am at City Hall", "10:52 am at Union Depot, Route 4", *SECOND_BUS, "Check my trip")
    assert tab.texts("#outcome") == ["You made it."]

    for button in ["Try this one again", "Show me how", "Next question"]:
        tab.visit(save_at("home", "full", 11))
        press(tab, "10:04 am at City Hall", "10:12 am at Union Depot, Route 4", *SECOND_BUS, "Check my trip")
        assert tab.texts(".finding h3, .clipping tbody tr, .ringed") == [
            "Left too soon",
            "9:51 am 9:58 am 10:04 am 10:12 am 10:20 am",
            "10:04 am",
        ]
        press(tab, button)
        assert tab.texts(".finding") == []


with open_tab() as tab:
    try_every_screen(tab)
    assert not faults, "\n".join([f"{len(faults)} screens have faults:", *faults])
    for window in TRIP_WINDOWS:
        try_a_right_and_a_wrong_trip(tab, window)
