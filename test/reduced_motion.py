#!/usr/bin/env -S python3 -B
"""While the player aims, nothing in the picture moves in a browser that asks for reduced motion."""
from support.chromium import open_game

for preference, is_still in [("reduce", True), ("no-preference", False)]:
    with open_game(media={"prefers-reduced-motion": preference}) as tab:
        tab.visit_crossing("Night Shift")
        before = tab.screenshot(".scene")
        tab.wait(2)
        assert (tab.screenshot(".scene") == before) == is_still, preference
