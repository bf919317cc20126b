# A Line for the Monkeys

A game on a 2D canvas. Lob a weighted cord through the forks of two tall trees, see whether the
weight slides down to your crew, and raise a rope bridge that the monkeys will trust. If it goes a
limb too far, tug it back. Once it's won, call the neighbors to try it too. There are nine crossings
that were laid out by hand, endless generated ones after them, and three lessons in tugging.

Choose a weight. Drag in the picture to place the top of your arc, and let go to throw. The sliders
do the same, and so do the keys: 1 to 4, the arrows, T to throw, B to tug back and N to call the
neighbors. Stars are saved in the browser.

    stet run --watch    # serves it at http://127.0.0.1:8080, and needs Node 22.15 or later
    stet prove
    stet test           # the page's tests need Chromium, and --scripts needs Python 3 too
    stet release        # writes the site to site/dist

It's written in Stet, whose pages are experimental. It has only been tried in Chromium. It has these
limits too:

- The map can't return to a generated crossing that's been won.
- The letter keys need a Latin keyboard layout.
- Text that's much enlarged overflows a phone's screen.

## The rules

They apply to a tug just as they do to a throw.

- **The cord's limbs** are those that it bends around once it's taut, along the weight's whole
  journey since it was thrown. A limb that it spans without touching adds no friction and bears no
  monkey, and no weak limb grows so close beneath a bridge that it would seem to. One that the cord
  presses against from below counts as any other does, so if it's weak, the monkeys refuse.
- **Friction acts once the weight hangs still.** Until it has dropped clear of the limbs it falls
  freely, and then it swings in beneath the last one. So a weight that can't beat its friction may
  hang 14 m below its last limb, but it's never brought within reach that way.
- **A bend gives** 0.4, 0.8 or 1.4 g for each degree, on smooth, rough or mossy bark, and touching a
  limb adds 25 degrees. The total grows by a twentieth for each meter that slides, so a weight can
  stall partway. A tie doesn't move. The crew reaches up to 2.2 m.
- **A limb is too weak** if it holds less than one monkey of the troop weighs, and it needs no
  margin. They cross far enough apart that no two are on one limb, or on the bough that carries it.
  One that's out on the rope isn't counted against either limb, and nor is a baby that rides along.
- **A bridge wins** if they accept it, and its first limb is in the left tree and its last in the
  right. A win counts once it has been shown, so reloading or leaving before then gives it up.
- **Two throws or fewer earn three stars,** and five or fewer earn two. After five misses, the
  crew's chief offers an aim that works. Starting a crossing again forgets its throws.

### Tugging

- **A tug is on offer** whenever a miss leaves the cord around a limb, and its last limb is then
  marked. Changing the angle or the power reels the cord in, which ends the offer. So does pressing
  on the picture, but not an arrow key that can't move its slider any further. "Let the chief aim"
  only chooses the chief's weight if the angle and the power are the chief's already. Scrolling or
  closing a dialog never ends the offer. There's no tug during a throw or a tug, after a win, or for
  half a second after an outcome, so that a double press can't clear it.
- **The crew** lowers any bridge, draws the weight up the cord and over that limb, and lets it go
  from rest, just clear of the other side. It falls as a thrown weight does, through the same wind
  and leaves. The cord may settle on other limbs or come free, and no sawing in is carried over.
  Where one limb stands right below another, each tug may only take the cord to its other side (The
  Two Forks: Pebble, 61°, 98%).
- **The weight on the cord changes only while the crew holds it.** Then a tug first ties on the
  chosen one. If it dangles, it goes up as it is, and the choice waits. Choosing is free, and leaves
  the cord where it is.
- **A tug counts as a throw,** in the count, the stars and the chief's offer.
- **Three lessons** teach it, under their own heading on the map and with their own stars. They're
  T1 to T3. Each can be won by a throw and a tug, and the last only by changing the weight, which
  the chief's advice then says. "Next crossing" leads through them, and then to the first numbered
  crossing that isn't bridged. A win in a tab that still runs the game from before the lessons drops
  the lessons' stars.
- **The numbered crossings** keep their numbers, their limbs, the outcome of each throw and their
  stars.

### The neighbors

- **They can be called once for each win,** as soon as it has been shown. The button then stays
  where it is, disabled, so that a double press finds nothing else beneath it.
- **They're a troop of three,** of the kind that lives where "Next crossing" leads at the moment of
  the call, even if that's the same kind. They come to the perch in the left tree, and the first
  troop moves along the fig bough to make room.
- **They judge the bridge by their own weight,** as any troop does. So heavier neighbors may refuse
  a bridge that has won (The Two Forks: Mango, 59°, 91%). Then they stay on the perch, the caption
  names the limb, and a ring marks it. There are crossings where they can never cross. The cracks,
  the red tags and the room that's kept beneath a bridge still go by the crossing's own troop.
- **They keep their distance** from each other and from the first troop, which may still be on its
  way. They're over once all three sit at the figs.
- **Calling them never changes** the bridge, the count of throws, the win or any stars, whatever
  they decide. Nothing about them is saved. Leaving the crossing or playing it again sends them away.

### The page

- **The picture comes back by itself** after the browser has reset its graphics, with the game as it
  stands.
- **A swipe that scrolls only scrolls,** even if it starts on a slider. A finger sets a slider by
  tapping its track, or by dragging sideways.
- **A double press that closes a dialog does just what a single one does.** For half a second, the
  page takes no press within 40 pixels of that one, and no Enter or Space if it was made by a key.
  Any other press counts at once.
- **In a high-contrast theme,** a star that's earned is solid, and one that isn't is hollow. The
  chosen weight and the current crossing have a thick border, and a weak bend and a friction that
  holds the weight are highlighted. The picture, its tags and the swatches keep their own colors.

## How the rules are checked

A throw or a tug is worked out in full before it's shown (site/src/attempt.stet), and the page only
plays it back. Each rule below is **proved**, except where it says otherwise. A proof doesn't cover
a call that panics or never ends.

They all share one gap: **the page itself is only tested.** That means passing on the player's aim
and weight, offering a tug or a call at the right moment, keeping time, and all that's drawn or
said, including the count, the stars and the captions' words.

**The throw**

- A throw's flight depends only on its aim and its forest, and the cord catches on no limbs but that
  forest's. The flight itself, and which limbs the cord catches on, are only tested.
- The bridge has exactly the cord's bends: the same limbs, in the same order, on the same sides.
  Each bend has the angle that the cord turns through, to the nearest degree. Working out that angle
  is only tested.
- The slide begins where the flight left the weight, to the nearest centimeter. It's only tested
  that this is above the crew's reach, and that the weight is at rest before a flight is cut off at
  20 s.

**The tug**

- A tug follows only a miss that left the cord around a limb. It starts from that very cord, and
  from where the weight had slid to. The way over the limb, the fall, and which limbs the cord ends
  up on, are only tested.
- The weight on the cord changes only if it had come within 2.2 m of the ground. If the crew has it,
  the chosen one always goes up.
- A tug adds one to the count of throws.
- Setting the aim reels the cord in exactly when the angle or the power changes. Asking the chief
  sets the chief's aim, and leaves the cord alone if neither changes. Which presses set the aim is
  only tested, and so is that a press on the picture always reels the cord in.
- What's proved of a throw's limbs and bends, and all that follows here, holds after any number of
  tugs. It goes by the latest bends and the weight that's on the cord, and the friction that grew as
  the cord slid starts afresh.

**The slide**

- The hanging weight slides each centimeter only if its pull exceeds the friction of the bends. It
  stops short of the crew only where it doesn't, and never slides past their hands. That they reach
  2.2 m is only tested.
- Friction follows the formula above, rounded down to whole grams. A further bend always adds some,
  sliding never eases it, and a heavier weight slides at least as far on the same cord.
- When a slide is played back, it never goes back up. It hasn't begun while the weight flies, and it
  has gone the whole way before a bridge is hauled or an outcome told. Its pace is only tested.

**The bridge and the monkeys**

- There's a bridge exactly when the cord is around a limb and the weight has come within reach.
- The monkeys refuse exactly the bridges that rest on a limb that's too weak for them. They accept
  any other if it begins in their tree and ends in the fig tree, and only then. That each limb
  stands in the tree that it's said to is only tested.
- The rule that marks a limb as weak is the one that the crossing's own troop goes by, so heavier
  neighbors may refuse a limb that has no mark. The rule that colors the friction bar is the one
  that the weight goes by.
- The bridge's line has one arc for each bend, in order and on its side, and no other corner. Where
  each arc begins and ends is only tested. So is that an accepted bridge never seems to rest on a
  weak limb that it just clears.
- On a bridge that they accept, the monkeys' trail follows that very line from its first limb to its
  last. On any other, only the leader stirs, and its trail stops at or before the root of the first
  bough. The way up and down the trees, and finding a place on the trail, are only tested.
- Two of the troop that are running are over 10 m apart along the trail.
- The caption is glad, which turns it green, and the fanfare is due, only at the end of a win.

**The neighbors**

- They only come to a bridge that has won, and they try that very bridge. Going to any crossing,
  even the same one, sends them away. That they come just once is checked on every call.
- They're of the kind that lives at the crossing that the page picks. That it picks the one where
  "Next crossing" leads is only tested.
- They accept the bridge exactly when every limb of it can hold one of them. Otherwise the limb that
  they name is too weak for them, only their leader stirs, and none gets to the figs.
- Their trail is laid out as the first troop's is. That they keep to it, and keep apart from each
  other, is only tested, though they're moved by the same code as the first troop.
- On a bridge that they accept, one that's running is over 10 m behind any of the first troop that's
  still running.
- Once they've accepted, they count as over exactly when all three sit at the figs. Their caption is
  glad only for neighbors that have accepted and are over. That the six have room is only tested.
- A call leaves the crossing, the bridge, the win and the count of throws just as they were, and
  saves nothing.

For both troops, it's only tested that monkeys who accept a bridge do set off and reach the figs,
and that 10 m keeps two off the same limb. The 10 m is proved for the first eleven days that a
bridge stands.

**Winning**

- Recording a win changes the player's record only for a bridge that was accepted, and only at the
  crossing where it was thrown. It keeps the fewest throws, and never takes away a star. A win in a
  lesson leaves the numbered crossings' record just as it was.
- Nothing but saving a win and the mute button writes to the browser's storage.
- The saving itself is only tested: that a win is saved once it has been shown, that earlier ones
  are kept, and that they're all read back, even those from before the lessons. So are the stars
  that a count earns, and where "Next crossing" leads.

That a generated crossing can be won is **checked on every call**, since the generator tries its own
solution. That it finds one is tested for the first sixty, and for others drawn at random. That a
weight hangs between the ground and 100 m, and that a bend is from 0 to 65,535 degrees, are checked
on every throw and tug.

What's **only tested** is tested like this:

- All 13,664 aims are thrown at each of the nine crossings and the three lessons, and drawn aims in
  generated canopies. The taut cord is held against a plain count of the limbs that the weight flew
  over, must cut through none, and has its bends measured by a plain protractor. So is a cord that's
  swung across limbs which are nearly in line, meeting and leaving several at once.
- Every different run of tugs at those twelve, with every weight that could go up, gets the same
  checks along the weight's whole journey. So do tugs after drawn aims in generated crossings and
  canopies.
- Every different bridge that those twelve can raise gets the same checks, and is shown to the
  monkeys. They run along it by every limb in order, one to a limb, or else keep away. So it goes
  too for aims near a generated crossing's solution, and for five winning bridges that bend
  counterclockwise.
- Every kind of neighbors is called to the chief's bridge at each of the nine, at once and a minute
  late, and drawn kinds at drawn moments in generated crossings. All six monkeys are watched: none
  jumps, no two share a limb, and each ends in a seat of its own.
- Each of the nine crossings can be won, even by a throw that's one degree or one percent off. So
  can each lesson, with one tug. Over five times as many aims win a lesson with a tug as without,
  and no aim wins the last with any number of tugs unless the weight is changed.
- The limbs, and the outcomes of all throws at the nine and a fifth of those at the next eleven, are
  held to fingerprints that were taken before there were tugs.
- What the page shows: its captions and figures, a limb that holds exactly one monkey, a tie with
  friction, and sample pixels of the guide, cord, weight, cracks, bridge, tug mark and both
  troops. Tests also cover what's saved and when, a full disk, interrupted drags, double presses,
  keys, two tabs and small screens. After every event, they check that no drag has outlasted its
  throw.
- Swipes of several shapes start on the caption and on each row of controls, with Chromium's
  emulated touches. Each has to scroll, and leave the aim, the cord and the tug alone.
- Each way to close a dialog is pressed twice, by mouse, finger and key, over each control and on
  each card of the map.
- A script in test/ has Chromium really reset its graphics, at each turn of a visit. The picture has
  to match a visit that had no resets, pixel for pixel.
- Another forces Chromium's colors, dark and light, and reads the screen's pixels. It counts the
  solid stars, measures the bars, and checks that each text, swatch and marked state can be seen.

Which sound plays when is tested, but nobody has listened to them.

## The code

All of it is in site/src.

| Part | Modules |
|-|-|
| The rules | limb, weight, forest, aim, cord, flight, friction, monkeys, attempt, visit, progress |
| The crossings | crossing, trail, wild, lessons, stop |
| Playing a throw back | replay, span, troop, neighbors, boughs, narration, cues |
| The state | game, sound |
| The views | app, scene, tags, controls, report, map, help, keys, shield |
| The drawing | art/, with point and path for its geometry |

The page uses Stet's look, icons, dialog and shortcuts. It leaves these parts:

- extra/data_table, since the list of bends is a few lines in the cord's order, and mustn't be
  sorted.
- toasts, since a throw's outcome has to stay until the next one.
- tooltips, since a limb's strength has to be in view while aiming, on a touch screen too.
- tabs, since the panel shows everything at once.
- extra/zoomable, since a drag in the picture aims, and a throw needs the whole picture in view.
