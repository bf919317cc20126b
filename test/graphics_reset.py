#!/usr/bin/env -S python3 -B
"""The picture comes back by itself when the browser resets its graphics.

Each story is played twice, with its resets and without, and has to show the very same pictures.
"""
from support.chromium import open_game


def reset_graphics(tab):
    tab.run("""
        var restored = new Set()
        addEventListener('contextrestored', event => restored.add(event.target), true)
    """)
    tab.send("Browser.crashGpuProcess")
    tab.wait_until("[...document.querySelectorAll('canvas')].every(it => restored.has(it))")


def a_miss_and_its_tug(tab, reset):
    tab.visit_crossing("One Too Far")
    tab.play("Lime", 60, 90)
    reset(tab)
    yield "the miss"
    assert tab.texts(".facts li")[-1] == "1 throw"
    tab.click("Tug back")
    tab.skip_to_end()
    yield "the capuchins on their way"
    assert tab.texts(".narrator strong, .narrator .earned") == ["The capuchins are across!", "★★★"]


def two_resets_and_another_crossing(tab, reset):
    reset(tab)
    reset(tab)
    tab.visit_crossing("Moss Hollow")
    yield "the guide"
    tab.set_aim("Mango", 57, 90)
    tab.click("Throw")
    tab.wait(1)
    yield "the flight"
    tab.skip_to_end()
    tab.wait(10)
    yield "the capuchins at the figs"
    assert len(tab.texts(".bends li")) == 3
    assert tab.texts(".narrator strong") == ["The capuchins are across!"]


def pictures_of(story, reset):
    with open_game() as tab:
        return {moment: tab.screenshot(".scene") for moment in story(tab, reset)}


wrong = []
for story in [a_miss_and_its_tug, two_resets_and_another_crossing]:
    usual = pictures_of(story, lambda tab: None)
    assert len(set(usual.values())) == len(usual), "each moment has a picture of its own"
    after_resets = pictures_of(story, reset_graphics)
    wrong += [moment for moment in usual if after_resets[moment] != usual[moment]]

assert not wrong, f"a reset changed the picture of: {wrong}"
