# A Line for the Monkeys

This is a browser game about getting monkeys safely over a road. You lob a weighted cord through the
forks of two tall trees. If the weight slides down to your crew, they haul up a rope bridge along
the cord, and the monkeys decide whether to trust it. There are nine crossings that were laid out by
hand, endless generated ones after them, and three lessons.

## Bridge your first crossing

The game is written in Stet, and serving it needs Node 22.15 or later. Run this in the project's
folder:

    stet run --watch

1. Open http://127.0.0.1:8080. A new player starts at First Light.
2. Choose the **Lime**, which weighs 250 g.
3. Set Angle to **56°** and Power to **85%**, and press **Throw**.

The Lime flies over a limb in each tree, and the panel lists the cord's bends and their friction:

    1  Smooth, 43° bend, holds 10 kg    27 g
    2  Smooth, 87° bend, holds 10 kg    44 g

The friction grows to 90 g as the cord runs, but the Lime pulls harder, so it reaches the crew. The
bridge goes up, and the page gives you three stars and says:

    The golden lion tamarins are across!
    The road is open again, and the figs don't stand a chance.

You can also drag in the picture to place the top of your arc, and let go to throw. "How to play"
lists the keys.

## Limits

- Stet's pages are experimental, and this one has only been tried in Chromium. Nobody has listened
  to its sounds.
- The map can't return to a generated crossing that's been won.
- At some crossings, there's no bridge that the neighbors will cross.
- A win in a tab that still runs the game from before the lessons drops the lessons' stars.
- The letter keys need a Latin keyboard layout.
- Text that's much enlarged overflows a phone's screen.

## The rules, and what is proved

A throw or a tug is worked out in full before it's shown, and the page plays it back. The rules hold
after any number of tugs, for the latest bends and the weight that's on the cord.

A **proved** rule holds for every input, unless a call panics or never ends. But **the page itself
is only tested**: passing on your aim, offering a move at the right moment, keeping time, and all
that it draws or says.

### The throw

These are proved:

- A throw's flight depends only on its aim and its forest, and the cord catches on no limbs but that
  forest's.
- Each bend has the angle that the cord turns through, to the nearest degree.

These are only tested:

- The flight itself, the cord's angles, and the tree that each limb stands in.
- The cord's limbs are those that it bends around once it's taut, after the weight's whole journey.
  One that it presses from below counts, and one that it spans without touching doesn't.
- The weight falls freely until it's clear of the limbs, and swings in beneath the last one.
  Friction acts only then. So it may hang 14 m below that limb, but that never brings it within
  reach.
- It comes to rest before a flight is cut off at 20 s.

It's checked on every throw and tug that the weight ends between the ground and 100 m, and that a
bend is from 0 to 65,535 degrees.

### The slide

These are proved:

- A bend gives 0.4, 0.8 or 1.4 g of friction for each degree, on smooth, rough or mossy bark, and
  touching a limb adds 25 degrees. The total grows by a twentieth for each meter that has slid since
  the latest throw or tug. Both are rounded down to whole grams.
- The weight starts where the flight left it, to the nearest centimeter, and slides each centimeter
  only if its pull exceeds the friction. It stops short of the crew only where it doesn't, and never
  passes their hands. The friction bar goes by the same rule.
- A further bend always adds friction, and a heavier weight slides at least as far on the same cord.
- Played back, the slide never goes up. It begins after the flight, and ends before a bridge is
  hauled or an outcome is told.

It's only tested that the crew reaches up to 2.2 m.

### The bridge and the monkeys

These are proved:

- There's a bridge exactly when the cord is around a limb and the weight has come within reach.
- It has exactly the cord's bends: the same limbs, in the same order, on the same sides. Its line
  has one arc for each, and no other corner.
- The monkeys refuse exactly those bridges that rest on a limb which holds less than one of them
  weighs. Cracks and red tags go by the same rule, for the crossing's own troop.
- Any other bridge wins exactly when its first limb is in the left tree and its last in the right.
  Only a win ends in a green caption and a fanfare.
- On a winning bridge, their footpath follows its line. On any other, only the leader stirs, and its
  footpath stops at or before the root of the first bough.
- Two of a troop that are running are over 10 m apart, for the first eleven days that a bridge
  stands.

These are only tested:

- Where each arc begins and ends, the way up and down the trees, and finding a place on the
  footpath.
- Monkeys that accept a bridge do reach the figs, and no two are ever on one limb or its bough. One
  that's out on the rope counts against no limb, and nor does a baby that rides along.
- A bridge that the crossing's troop accepts never seems to rest on a weak limb that it just clears.

### Tugging

After a miss, "Tug back" has the crew lower any bridge, draw the weight over the last limb, and let
it drop. The lessons, T1 to T3, teach this. These are proved:

- A tug follows only a miss that left the cord around a limb. It starts from that very cord, and
  from where the weight had slid to.
- It counts as a throw.
- The crew first ties on the chosen weight if it holds the old one. One that dangles goes up as it
  is.
- Setting the aim reels the cord in, which ends the offer of a tug, exactly when the angle or the
  power changes. Asking the chief sets the chief's aim, and leaves the cord alone if neither
  changes.

These are only tested:

- Every such miss offers a tug once it has been shown, and marks its last limb. Choosing a weight is
  free and keeps the offer, but a press on the picture always ends it.
- The weight is let go from rest, just clear of the limb, and falls as a thrown one does. The cord
  may settle on other limbs or come free. Where one limb stands right below another, each tug may
  only take the cord to its other side (The Two Forks: Pebble, 61°, 98%).

### The neighbors

After a win, "Call the neighbors" brings a second troop of three. These are proved:

- They come only to a bridge that has won, and try that very bridge. Going to any crossing, even the
  same one, sends them away.
- They accept it exactly when every limb holds one of them, so heavier ones may refuse a limb that
  has no crack (The Two Forks: Mango, 59°, 91%). Then they name a limb that's too weak, and only
  their leader stirs.
- One that's running stays over 10 m behind any of the first troop that's running, for the same
  eleven days.
- Neighbors that accept are over exactly when all three sit at the figs. Only then is their caption
  green.
- A call changes neither the bridge, the win nor the count of throws, and saves nothing.

It's checked on every call that they come just once for each win. These are only tested:

- They can be called as soon as the win has been shown.
- They're of the kind that lives where "Next crossing" leads at that moment, even if it's the same
  kind.
- They keep to their footpath and apart from each other, and the first troop makes room at the figs.
  If they refuse, a ring marks the limb.

### Stars and crossings

These are proved:

- A win is recorded only for a bridge that was accepted, and only at its own crossing. The record
  keeps the fewest throws and never loses a star, and a lesson has its own.
- Nothing but a win and the mute button writes to the browser's storage.

These are only tested:

- Two throws or fewer earn three stars, and five or fewer earn two. Starting a crossing again
  forgets its throws.
- After five misses, the crew's chief offers an aim that works, and in a lesson names the tug.
- A win is saved once it has been shown, so leaving before then gives it up. Earlier wins are kept
  and read back, even those from before the lessons.
- "Next crossing" leads through the lessons, and then to the first numbered crossing that isn't
  bridged.
- Each of the nine can be won by a throw that's one degree or one percent off, and each lesson with
  one tug. The last lesson can't be won without changing the weight.
- The numbered crossings keep their numbers, their limbs and the outcome of each throw.

The generator checks on every call that its crossing can be won. That it finds one is only tested.

### The page

These are all only tested:

- A double press doesn't skip the throw or tug that it made, or clear away the outcome that it
  skipped to. Each is guarded for half a second. A key that's held down makes one throw or tug.
- For half a second after a press closes a dialog, the page ignores presses within 40 pixels of it,
  or Enter and Space if it was a key. Any other press counts at once.
- Only the mouse's main button aims. A swipe that scrolls only scrolls, and a finger sets a slider
  by a tap or a sideways drag.
- The picture comes back by itself after the browser resets its graphics.
- With reduced motion, the leaves and fireflies keep still, but a throw is still played out.
- In a high-contrast theme, earned stars are solid and the others hollow. Choices, weak bends and a
  friction that holds are still marked, and the picture keeps its colors.

## Working on it

    stet prove            # proves the claims
    stet test             # runs the tests, and needs Chromium
    stet test --scripts   # also runs the scripts in test/, and needs Python 3
    stet release          # writes the site to site/dist

The tests throw all 13,664 aims at the nine crossings and the three lessons, follow every different
run of tugs, and show each different bridge to the monkeys. They hold each cord against a slow,
plain model, and try drawn aims in generated crossings. The page's tests play the game, and read
back its words and sample pixels.

The code is in site/src:

| Part | Modules |
|-|-|
| The rules | limb, weight, forest, aim, cord, flight, friction, monkeys, attempt, visit, progress |
| The crossings | crossing, trail, wild, lessons, stop |
| Playing a throw back | replay, tableau, span, troop, spacing, neighbors, boughs, narration, cues |
| The state | game, sound |
| The player's presses | presses, drag, keys, shield |
| The views | app, scene, tags, controls, slider, report, map, help |
| The drawing | art/, with point and path for its geometry |
| The page's tests | page_tests/, by subject, with their shared steps in playing and looking |
| What the other tests share | checks, samples, plain_cord |

The page uses Stet's look, icons, dialog and shortcuts. It leaves these parts:

- extra/data_table, since the few bends are in the cord's order, and mustn't be sorted.
- toasts, since a throw's outcome has to stay until the next one.
- tooltips, since a limb's strength has to be in view while aiming, on a touch screen too.
- tabs, since the panel shows everything at once.
- extra/zoomable, since a drag aims, and a throw needs the whole picture in view.
