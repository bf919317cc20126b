#!/usr/bin/env -S python3 -B
"""The picture comes back by itself when the browser resets its graphics.

Each story is played twice, with its resets and without, and has to show the very same pictures.
"""
from support.chromium import open_game


def reset_graphics(tab, meanwhile=lambda: None):
    tab.run("""
        var heard = new Set()
        for (const name of ['contextlost', 'contextrestored']) {
            addEventListener(name, () => heard.add(name), true)
        }
    """)
    tab.send("Browser.crashGpuProcess")
    tab.wait_until("heard.has('contextlost')")
    meanwhile()
    tab.wait_until("""heard.has('contextrestored') && [...document.querySelectorAll('canvas')]
        .every(it => !it.getContext('2d').isContextLost())""")


def skip_reset(tab, meanwhile=lambda: None):
    meanwhile()


def a_miss_and_its_tug(tab, reset):
    tab.visit_crossing("One Too Far")
    tab.play("Lime", 60, 90)
    reset(tab)
    yield "the miss"
    assert tab.texts(".facts li")[-1] == "1 throw"
    tab.click("Tug back")
    tab.skip_to_end()
    yield "the capuchins on their way"
    assert tab.texts(".narrator strong") == ["The capuchins are across!"]
    assert tab.texts(".narrator .earned") == ["★★★"]


def two_resets_and_another_crossing(tab, reset):
    reset(tab)
    reset(tab)
    tab.visit_crossing("Moss Hollow")
    yield "the guide"
    tab.set_aim("Mango", 57, 90)
    tab.click("Throw")
    tab.wait(1)
    yield "the flight"
    tab.skip_to_end()
    tab.wait(10)
    yield "the capuchins at the figs"
    assert len(tab.texts(".bends li")) == 3
    assert tab.texts(".narrator strong") == ["The capuchins are across!"]


def a_reset_at_every_turn(tab, reset):
    """Each step of a whole visit is taken while the graphics are gone."""
    for moment, step in {
        "arriving": lambda: tab.visit_crossing("Deadwood Bend"),
        "aiming": lambda: tab.set_aim("Lime", 60, 96),
        "throwing": lambda: (tab.click("Throw"), tab.wait(1)),
        "being refused": tab.skip_to_end,
        "tugging": lambda: (tab.click("Tug back"), tab.wait(2)),
        "winning": tab.skip_to_end,
        "calling": lambda: (tab.click("Call the neighbors"), tab.wait(0.25)),
        "reading the help": lambda: tab.click("How to play"),
        "playing again": lambda: (tab.click("Close"), tab.click("Play again")),
    }.items():
        reset(tab, meanwhile=step)
        yield moment


def pictures_of(story, reset):
    with open_game() as tab:
        return {moment: tab.screenshot(".scene") for moment in story(tab, reset)}


wrong = []
for story in [a_miss_and_its_tug, two_resets_and_another_crossing, a_reset_at_every_turn]:
    usual = pictures_of(story, skip_reset)
    assert len(set(usual.values())) == len(usual), "each moment has a picture of its own"
    after_resets = pictures_of(story, reset_graphics)
    wrong += [moment for moment in usual if after_resets[moment] != usual[moment]]

assert not wrong, f"a reset changed the picture of: {wrong}"
