# A Line for the Monkeys

A game on a 2D canvas. Lob a weighted cord through the forks of two tall trees, see whether the
weight slides down to your crew, and raise a rope bridge that the monkeys will trust. There are nine
crossings that were laid out by hand, and endless generated ones after them.

Choose a weight. Drag in the picture to place the top of your arc, and let go to throw. The sliders
do the same, and so do the keys: 1 to 4, the arrows, and T. Stars are saved in the browser.

    stet run --watch    # serves it at http://127.0.0.1:8080, and needs Node 22.15 or later
    stet prove
    stet test           # the page's tests need Chromium
    stet release        # writes the site to site/dist

It's written in Stet, whose pages are experimental. It has only been tried in Chromium.

## Where the brief was open

- **Which branches did the cord "pass over"?** Those that it bends around once it's taut. A limb
  that it spans without touching adds no friction and bears no monkey. One that it presses against
  from below counts as any other does.
- **When does friction apply?** From when the weight hangs still. Until it has dropped clear of the
  limbs it flies on a slack cord, and then it swings in beneath the last one.
- **How much friction is there?** A bend gives 0.4, 0.8 or 1.4 g for each degree, on smooth, rough or
  mossy bark, and touching a limb adds 25 degrees. The total grows by a twentieth for each meter that
  slides, so a weight can stall partway. A tie doesn't move. The crew reaches up to 2.2 m.
- **What's too weak?** A limb that holds less than one monkey of the troop weighs.
- **What wins?** A bridge that they accept, whose first limb is in the left tree and last in the right.

Two throws or fewer earn three stars, and five or fewer earn two. After five misses, the crew's chief
offers an aim that works. A win counts once it has been shown, so leaving in mid-throw gives it up.

## The rules, and how they're checked

A throw is worked out in full as an `Attempt` (site/src/attempt.stet), and the page only plays it
back. These are **proved** of every attempt:

- The bridge has exactly the cord's bends: the same limbs, in the same order, on the same sides.
  Finding those bends is only tested.
- The hanging weight slides each centimeter only if its pull exceeds the friction of those bends, and
  it stops short of the crew only where it doesn't. The formula for friction is only tested, apart
  from this: a further bend always adds some, and sliding never takes it below the sum of the bends.
- There's a bridge exactly when the cord is around a limb and the weight has come within reach.
- The monkeys refuse exactly the bridges that rest on a limb that's too weak for them. They cross
  exactly those others that begin in their tree and end in the fig tree.

It's also proved that a heavier weight slides at least as far on the same cord, and that recording a
win never takes away a star. That a generated crossing can be won is checked on every call, since
the generator tries its own solution. That it finds one is tested for the first sixty.

These are **only tested**:

- The flight, and the wrapping of the cord. In generated canopies, the taut cord and the bridge are
  held against a plain count of the limbs that the weight flew over, and must cut through none.
- Each of the nine crossings can be won, even by a throw that's one degree or one percent off.
- The monkeys run by every limb in order, and keep away from a bridge that they refuse.
- What the page shows: its captions and figures, and sample pixels of the guide, cord, weight, bridge
  and monkeys. Tests also cover interrupted drags, double clicks, keys, two tabs and small screens.

Which sound plays when is tested, but nobody has listened to them.

## The code

All of it is in site/src.

| Part | Modules |
|-|-|
| The rules | limb, weight, forest, aim, cord, flight, friction, monkeys, attempt, progress |
| The crossings | crossing, trail, wild |
| Playing a throw back | replay, span, troop, boughs, narration, cues |
| The state | game, sound |
| The views | app, scene, tags, controls, report, map, help, keys |
| The drawing | art/, with point and path for its geometry |

The page uses Stet's look, icons, dialog and shortcuts. It leaves these parts:

- extra/data_table, since the list of bends is a few lines in the cord's order, and mustn't be sorted.
- toasts, since a throw's outcome has to stay until the next one.
- tooltips, since a limb's strength has to be in view while aiming, on a touch screen too.
- tabs, since the panel shows everything at once.
- extra/zoomable, since a drag in the picture aims, and a throw needs the whole picture in view.
