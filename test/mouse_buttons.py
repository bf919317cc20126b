#!/usr/bin/env -S python3 -B
"""Only the mouse's main button aims. A page test has no middle button to press."""
from support.chromium import open_game


def click_picture(tab, button):
    for kind in ["mousePressed", "mouseReleased"]:
        tab.send("Input.dispatchMouseEvent", type=kind, button=button, x=400, y=300, clickCount=1)
    tab.wait(0.25)


with open_game() as tab:
    tab.visit_crossing("One Too Far")
    tab.play("Lime", 60, 90)
    for button in ["right", "middle"]:
        click_picture(tab, button)
        assert tab.texts(".slider b") == ["60°", "90%"], button
        assert tab.texts(".facts li")[-1] == "1 throw", button
        assert tab.texts(".moves button") == ["Throw", "Tug back"], button

    # The clicks do reach the picture.
    click_picture(tab, "left")
    assert tab.texts(".slider b") != ["60°", "90%"]
    assert tab.texts(".moves button") == ["Throw"]
