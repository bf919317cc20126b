# Reviews

## 2027-01-09, at a3d660d

Two small bugs, both of which take away a tug that was on offer. None was found in the flight, the
friction, the monkeys' verdict, the neighbors or the saving of stars.

### Bugs

1. **A double press on a dialog's Close throws away the tug and the aim.**
   - Input: in a window of 1280 by 800, go to T1, One Too Far, and throw the Lime at 60° and 90%.
     It's refused, and "Tug back" is offered. Open How to play, and double-click Close.
   - Right: the dialog closes, and the cord, the tug and the aim are as they were, as they are after
     a single click. README.md ends the offer only when the player changes the aim or presses on the
     picture, and this player pressed Close.
   - Seen: the bridge and cord are gone, "Tug back" is gone, and B does nothing. The aim has become
     46° and 100%. The throw still counts, so throwing again and tugging makes three, which earns
     two stars and not three.
   - It's the same at 1440 by 900 and 1920 by 1080, with the map's Close, and with a double tap on a
     phone of 390 by 844 (Deadwood Bend: Lime, 60°, 96%). `tab.double_click("Close")` shows it in a
     test. A double press on a card of the map can also change the new crossing's aim: Green Curtain
     opens at 32° and 100%, and not at 60° and 75%.

2. **"Let the chief aim" throws away the tug that the chief is advising, though the aim doesn't
   change.**
   - Input: at T3, The Changeover, miss five times (Lime, 30°, 40%). Press "Let the chief aim", and
     throw. The caption says "Then choose the Mango, and tug back", and the chief's button is still
     beside it. Press that again.
   - Right: the tug stays on offer. README.md says that it does until the angle or the power
     changes, or the picture is pressed. Both stay at 69° and 96%.
   - Seen: the cord is reeled in, "Tug back" is gone, and B does nothing. The throw has to be made
     again, and counts again.

### For the owner to decide

README.md names both of these, and they behave as it says.

- **Should there be crossings where the neighbors can never cross?** At The Two Forks, no limb in the
  left tree holds a 9 kg spider monkey, and at Night Shift no limb at all holds a 12 kg muriqui. So
  every win there ends in a refusal if they're called (Mango, 59°, 91%, and Mango, 66°, 94%). A
  player who tries again for a better bridge can't find one, and isn't told so.
- **Should the lessons' stars come back after an old tab drops them?** Win T1, and then win First
  Light in the game as it was at 7c5fbf7. T1 then has no stars, and nothing says so. The browser
  still has them, under the key "progress.replaced".

### What was tried

- **The rules, through a caller that wasn't committed.** All 13,664 aims at crossings 1 to 900, a
  quarter of them at 901 to 3,000, and every different run of tugs after each. No cord cut through a
  limb or differed from the weight's journey, no flight was cut off, and no weight came within reach
  without sliding. On each of the 5,360 different winning bridges, the next troop was called at
  once. No two monkeys met at a limb, and no bridge that either troop crossed seemed to rest on a
  limb too weak for it. The crossings up to 5,000 were all generated, each within 6 ms natively.
- **The built page, in Chromium,** by mouse, touch and keys, in windows from 320 to 1,920 pixels
  wide: the throws and captions of the ticket's seven cases, and neighbors that refuse. Also double
  presses on the win's three buttons, Skip ahead, the map's cards and Close, Enter and T held down,
  a win behind an open dialog, a drag let go outside the picture, a reload during a winning tug, and
  a save with 3,000 wins.
- **Not tried:** other browsers, a real phone, and listening to the sounds.

## 2027-01-09, a second look, at b94b5eb

Three more bugs, all in how the page meets the browser. None was found in the rules or the saving of
stars. The code hasn't changed since the review above, so its two bugs are still open.

### Bugs

1. **The picture goes blank for good when the browser resets its graphics.**
   - Input: open First Light, and have Chromium restart its graphics process, as it does after a
     driver fault. This was done by DevTools' `Browser.crashGpuProcess`. Both canvases then get
     `contextlost` and `contextrestored`.
   - Right: the picture comes back once the browser has restored the canvases, since the game can't
     be played without it.
   - Seen: only the limbs' tags are left, on an empty panel, and nothing says why. Throws still
     count, unseen. "Play again" doesn't help. Going to another crossing brings back its trees, but
     not the guide, weight, cord, bridge, crew or monkeys: Moss Hollow (Mango, 57°, 90%) says "The
     capuchins are across!" under two empty trees. A reload mends it.

2. **On a phone, scrolling down to the list of bends can throw away the tug and the aim.**
   - Input: on a touch screen of 390 by 844, go to T1, One Too Far, and throw the Lime at 60° and
     90%. It's refused, and "Tug back" is offered. The list of bends is below the screen's edge.
     Swipe straight up to read it, starting on the Angle slider's track, at (150, 581).
   - Right: the page scrolls, and the cord, the tug and the aim stay, as they do when the swipe
     starts on a weight or on Throw. The player only scrolled, and moved nothing sideways.
   - Seen: the page scrolls, but the angle becomes 46°, the cord is reeled in, "Tug back" is gone,
     and B does nothing. Throwing again and tugging makes three throws, for two stars and not three.
   - From the Power slider, the power becomes 57%. It's the same at 360 by 640 and 412 by 915. The
     touches were Chromium's emulated ones.

3. **In a high-contrast theme, every result shows as three stars.**
   - Input: turn on forced colors, as Windows' contrast themes do (DevTools' `forced-colors:
     active`), and open the map in a browser with no stars. Or miss five times at The Giants (Lime,
     30°, 40%), and then win (Pebble, 67°, 93%).
   - Right: no stars on the map, and one for the win, since it took six throws.
   - Seen: every card but the current one has three solid stars, and so has the win. Nothing on the
     screen tells a star that's earned from one that isn't. A screen reader is told the right count.
   - In that mode, the chosen weight's grams can't be read either, and the Pull and Friction bars
     are gone, though their figures stay.

### For the owner to decide

- **The neighbors can never cross at many more crossings than the two that are named above.** At 32
  of the first 100 generated ones, one of the trees has no limb that holds them: 12, 14, 16, 17, 20
  and so on. It's so in the lesson T2 as well, where no limb holds a 9 kg spider monkey (Lime, 72°,
  97%, and a tug). Is that too often?
- **Should a player be able to go back to a generated crossing?** Their stars are saved, but the map
  never shows them, and "Into the wild" only leads to the first that isn't bridged. After 10 to 69
  are won, the only way back to 40 is to win 9 and each of 10 to 39 again.
- **Should the keys work in a layout that isn't Latin?** With a Russian one, the T key doesn't throw.
- **Should the page fit a phone whose text is enlarged?** With a default font of 24 pixels, it's 490
  pixels wide on a screen of 390, and the map runs off the side.

### What was tried

All of it was in the built page, in Chromium, apart from the last item.

- **The browser's own doings:** a graphics reset, forced colors in light and dark, large text,
  storage that's blocked (the page says so, and plays on), and a tab that's frozen during a win.
- **Touch and mouse:** swipes that start on the controls, and a press outside a dialog. Double
  presses on Crossings, How to play, Let the chief aim, Tug back, Skip ahead and Next crossing, with
  the chief's offer showing, at four sizes. A key, a resize or a second button in mid-drag.
- **Keys:** the focus through a throw, a tug, a call and the map, and Caps Lock, Ctrl, Alt, the
  number pad and other layouts.
- **Long play:** crossings 10 to 69 in a row on a small phone, with the neighbors called at each.
  Every bend had the angle that a direct call of the rules gives, no tags overlapped, and all 60 wins
  were there after a reload. Also some 1,400 tugs of one cord, with no error.
- **The monkeys' way along the boughs,** through a caller that wasn't committed. On the chief's
  bridge at crossings 1 to 109, it never passes over a cracked limb.
- **Not tried:** other browsers, a real phone, a real screen reader, and listening to the sounds.
