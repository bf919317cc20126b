#!/usr/bin/env -S python3 -B
"""The page reads truly in a high-contrast theme, dark or light. This goes by the screen's pixels."""
import base64

from support.chromium import open_game

# These look at the latest screenshot. A contrast is WCAG's, from 1 to 21.
EYES = """
    var pen
    async function look(png) {
        const bytes = Uint8Array.from(atob(png), it => it.charCodeAt(0))
        const image = await createImageBitmap(new Blob([bytes]))
        pen = new OffscreenCanvas(image.width, image.height).getContext('2d')
        pen.drawImage(image, 0, 0)
    }
    function lightAt(x, y) {
        const [r, g, b] = [...pen.getImageData(x, y, 1, 1).data].map(it => (it / 255) ** 2.2)
        return 0.2126 * r + 0.7152 * g + 0.0722 * b + 0.05
    }
    function lightsIn({ left, top, right, bottom }) {
        const lights = []
        for (let y = Math.ceil(top); y < Math.floor(bottom); y++) {
            for (let x = Math.ceil(left); x < Math.floor(right); x++) lights.push(lightAt(x, y))
        }
        return lights
    }
    const contrast = lights => Math.max(...lights) / Math.min(...lights)
    const all = selector => [...document.querySelectorAll(selector)]

    function textsIn(element) {
        const texts = [], walker = document.createTreeWalker(element, NodeFilter.SHOW_TEXT)
        while (walker.nextNode()) texts.push(walker.currentNode)
        return texts
    }
    function boxOf(text, from = 0, to = text.length) {
        const range = new Range()
        range.setStart(text, from)
        range.setEnd(text, to)
        return range.getBoundingClientRect()
    }
    const isLegible = text => contrast(lightsIn(boxOf(text))) >= 4.5

    // A star looks earned if its middle stands out from the corner of its box.
    const solidStars = stars => textsIn(stars)
        .flatMap(text => [...text.data].map((_, i) => boxOf(text, i, i + 1)))
        .filter(({ x, y, width, height }) =>
            contrast([lightAt(x + 1, y + 1), lightAt(x + width * 0.46, y + height * 0.54)]) >= 3)
        .length

    // The share of a bar's track that stands out from the page.
    function filled(track) {
        const { left, right, y, height } = track.getBoundingClientRect()
        const top = Math.floor(y + height / 2)
        const row = lightsIn({ left, right, top, bottom: top + 1 })
        return row.filter(light => contrast([light, lightAt(0, 0)]) >= 3).length / row.length
    }

    const front = () => document.querySelector('dialog') ?? document.querySelector('.game')
    function isShown(box) {
        const { top, bottom } = front().getBoundingClientRect()
        return box.width > 2 && box.height > 2 && box.top >= top && box.bottom <= bottom
    }

    // A move that can't be made is meant to be dim.
    const illegibleTexts = () => textsIn(front())
        .filter(text => text.data.trim() && isShown(boxOf(text)))
        .filter(text => !text.parentElement.closest(':is(.moves, .onward) :disabled'))
        .filter(text => !isLegible(text))
        .map(text => text.data)

    // A shape is an element that has nothing in it, such as a swatch.
    const blankShapes = () => [...front().querySelectorAll('div:empty, span:empty')]
        .filter(shape => isShown(shape.getBoundingClientRect()))
        .filter(shape => {
            const { x, y, width, height } = shape.getBoundingClientRect()
            const middle = new DOMRect(x + width / 4, y + height / 4, width / 2, height / 2)
            return contrast([...lightsIn(middle), lightAt(0, 0)]) < 1.2
        })
        .map(shape => shape.className || shape.parentElement.className)
"""

wrong = []


def see(tab, question):
    tab.run(f"look({base64.b64encode(tab.screenshot('html')).decode()!r})")
    return tab.run(question)


def expect(what, seen, right):
    if seen != right:
        wrong.append(f"{what}: {seen}, and not {right}")


def a_win_of_one_star(tab, theme):
    tab.click("Crossings")
    expect(f"{theme}, a new map", see(tab, "all('.map .stars').map(solidStars)"), [0] * 12)
    tab.click("The Giants")
    for _ in range(5):
        tab.play("Lime", 30, 40)
    tab.play("Pebble", 67, 93)
    expect(f"{theme}, the caption", see(tab, "all('.narrator .stars').map(solidStars)"), [1])
    grams = "textsIn(all('.weights b')[0]).filter(isLegible).map(it => it.data).join('')"
    expect(f"{theme}, the chosen weight", see(tab, grams), "150 g")

    # A full bar is 550 g.
    assert tab.texts(".bar b") == ["150 g", "118 g"]
    bars = [round(550 * share / 30) * 30 for share in see(tab, "all('.track').map(filled)")]
    expect(f"{theme}, the bars to the nearest 30 g", bars, [150, 120])

    for crossing in ["The Giants", "First Light"]:
        tab.click("Crossings")
        stars = see(tab, "all('.map .stars').map(solidStars)")
        expect(f"{theme}, the map from {crossing}", stars, [0] * 4 + [1] + [0] * 7)
        tab.click("First Light")


def expect_marked(tab, theme, state):
    """Turning a state off has to change what's on the screen. It's a class or an ARIA attribute."""
    within, name = state.split()
    if name.startswith("aria-"):
        selector, turn = f"{within} [{name}=true]", "setAttribute"
    else:
        selector, turn = f"{within} .{name}", "classList.toggle"

    marked = tab.screenshot("html")
    tab.run(f"var element = all({selector!r})[0]; element.{turn}({name!r}, false)")
    expect(f"{theme}, {state} is marked", tab.screenshot("html") != marked, True)
    tab.run(f"element.{turn}({name!r}, true)")


def every_screen(tab, theme):
    """All text can be read, every shape is seen, and so is each state that a style marks."""
    for screen, step, states in [
        ("aiming", lambda: tab.visit_crossing("Deadwood Bend"), [".weights aria-pressed"]),
        ("a refusal", lambda: tab.play("Pebble", 62, 96), [".tags weak", ".bends weak"]),
        ("a tug", lambda: (tab.click("Tug back"), tab.wait(1)), []),
        ("a dangling weight", tab.skip_to_end, [".report holding"]),
        ("a win", lambda: (tab.click("Tug back"), tab.skip_to_end()), [".narrator earned"]),
        ("the map", lambda: tab.click("Crossings"), [".map aria-current"]),
        ("the help", lambda: (tab.click("Close"), tab.click("How to play")), []),
    ]:
        step()
        expect(f"{theme}, illegible in {screen}", see(tab, "illegibleTexts()"), [])
        expect(f"{theme}, blank in {screen}", tab.run("blankShapes()"), [])
        for state in states:
            expect_marked(tab, theme, state)


for theme in ["dark", "light"]:
    for story in [a_win_of_one_star, every_screen]:
        with open_game(media={"forced-colors": "active", "prefers-color-scheme": theme}) as tab:
            tab.run(EYES)
            story(tab, theme)

assert not wrong, "\n".join(["these read wrongly:", *wrong])
