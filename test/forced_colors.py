#!/usr/bin/env -S python3 -B
"""The page reads truly in a high-contrast theme, dark or light. This goes by the screen's pixels."""
import base64

from support.chromium import open_game

# These look at the latest screenshot. A contrast is WCAG's, from 1 to 21.
EYES = """
    var pen
    async function look(png) {
        const bytes = Uint8Array.from(atob(png), it => it.charCodeAt(0))
        const image = await createImageBitmap(new Blob([bytes]))
        pen = new OffscreenCanvas(image.width, image.height).getContext('2d')
        pen.drawImage(image, 0, 0)
    }
    function lightAt(x, y) {
        const [r, g, b] = [...pen.getImageData(x, y, 1, 1).data].map(it => (it / 255) ** 2.2)
        return 0.2126 * r + 0.7152 * g + 0.0722 * b + 0.05
    }
    function lightsIn({ left, top, right, bottom }) {
        const lights = []
        for (let y = Math.ceil(top); y < Math.floor(bottom); y++) {
            for (let x = Math.ceil(left); x < Math.floor(right); x++) lights.push(lightAt(x, y))
        }
        return lights
    }
    const contrast = lights => Math.max(...lights) / Math.min(...lights)
    const all = selector => [...document.querySelectorAll(selector)]

    function textsIn(element) {
        const texts = [], walker = document.createTreeWalker(element, NodeFilter.SHOW_TEXT)
        while (walker.nextNode()) texts.push(walker.currentNode)
        return texts
    }
    function boxOf(text, from = 0, to = text.length) {
        const range = new Range()
        range.setStart(text, from)
        range.setEnd(text, to)
        return range.getBoundingClientRect()
    }
    const isLegible = text => contrast(lightsIn(boxOf(text))) >= 4.5

    // A star looks earned if its middle stands out from the corner of its box.
    const solidStars = stars => textsIn(stars)
        .flatMap(text => [...text.data].map((_, i) => boxOf(text, i, i + 1)))
        .filter(({ x, y, width, height }) =>
            contrast([lightAt(x + 1, y + 1), lightAt(x + width * 0.46, y + height * 0.54)]) >= 3)
        .length

    // The share of a bar's track that stands out from the page.
    function filled(track) {
        const { left, right, y, height } = track.getBoundingClientRect()
        const top = Math.floor(y + height / 2)
        const row = lightsIn({ left, right, top, bottom: top + 1 })
        return row.filter(light => contrast([light, lightAt(0, 0)]) >= 3).length / row.length
    }
"""

wrong = []


def see(tab, question):
    tab.run(f"look({base64.b64encode(tab.screenshot('html')).decode()!r})")
    return tab.run(question)


def expect(what, seen, right):
    if seen != right:
        wrong.append(f"{what}: {seen}, and not {right}")


def a_win_of_one_star(tab, theme):
    tab.click("Crossings")
    expect(f"{theme}, a new map", see(tab, "all('.map .stars').map(solidStars)"), [0] * 12)
    tab.click("The Giants")
    for _ in range(5):
        tab.play("Lime", 30, 40)
    tab.play("Pebble", 67, 93)
    expect(f"{theme}, the caption", see(tab, "all('.narrator .stars').map(solidStars)"), [1])
    grams = "textsIn(all('.weights b')[0]).filter(isLegible).map(it => it.data).join('')"
    expect(f"{theme}, the chosen weight", see(tab, grams), "150 g")

    # A full bar is 550 g.
    assert tab.texts(".bar b") == ["150 g", "118 g"]
    bars = [round(550 * share / 30) * 30 for share in see(tab, "all('.track').map(filled)")]
    expect(f"{theme}, the bars to the nearest 30 g", bars, [150, 120])

    for crossing in ["The Giants", "First Light"]:
        tab.click("Crossings")
        stars = see(tab, "all('.map .stars').map(solidStars)")
        expect(f"{theme}, the map from {crossing}", stars, [0] * 4 + [1] + [0] * 7)
        tab.click("First Light")


for theme in ["dark", "light"]:
    for story in [a_win_of_one_star]:
        with open_game() as tab:
            tab.send("Emulation.setEmulatedMedia", features=[
                {"name": "forced-colors", "value": "active"},
                {"name": "prefers-color-scheme", "value": theme},
            ])
            tab.run(EYES)
            story(tab, theme)

assert not wrong, "\n".join(["these read wrongly:", *wrong])
