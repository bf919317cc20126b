# Reviews

## 2027-01-09, at a3d660d

Two small bugs, both of which take away a tug that was on offer. None was found in the flight, the
friction, the monkeys' verdict, the neighbors or the saving of stars.

### Bugs

1. **A double press on a dialog's Close throws away the tug and the aim.**
   - Input: in a window of 1280 by 800, go to T1, One Too Far, and throw the Lime at 60° and 90%.
     It's refused, and "Tug back" is offered. Open How to play, and double-click Close.
   - Right: the dialog closes, and the cord, the tug and the aim are as they were, as they are after
     a single click. README.md ends the offer only when the player changes the aim or presses on the
     picture, and this player pressed Close.
   - Seen: the bridge and cord are gone, "Tug back" is gone, and B does nothing. The aim has become
     46° and 100%. The throw still counts, so throwing again and tugging makes three, which earns
     two stars and not three.
   - It's the same at 1440 by 900 and 1920 by 1080, with the map's Close, and with a double tap on a
     phone of 390 by 844 (Deadwood Bend: Lime, 60°, 96%). `tab.double_click("Close")` shows it in a
     test. A double press on a card of the map can also change the new crossing's aim: Green Curtain
     opens at 32° and 100%, and not at 60° and 75%.

2. **"Let the chief aim" throws away the tug that the chief is advising, though the aim doesn't
   change.**
   - Input: at T3, The Changeover, miss five times (Lime, 30°, 40%). Press "Let the chief aim", and
     throw. The caption says "Then choose the Mango, and tug back", and the chief's button is still
     beside it. Press that again.
   - Right: the tug stays on offer. README.md says that it does until the angle or the power
     changes, or the picture is pressed. Both stay at 69° and 96%.
   - Seen: the cord is reeled in, "Tug back" is gone, and B does nothing. The throw has to be made
     again, and counts again.

### For the owner to decide

README.md names both of these, and they behave as it says.

- **Should there be crossings where the neighbors can never cross?** At The Two Forks, no limb in the
  left tree holds a 9 kg spider monkey, and at Night Shift no limb at all holds a 12 kg muriqui. So
  every win there ends in a refusal if they're called (Mango, 59°, 91%, and Mango, 66°, 94%). A
  player who tries again for a better bridge can't find one, and isn't told so.
- **Should the lessons' stars come back after an old tab drops them?** Win T1, and then win First
  Light in the game as it was at 7c5fbf7. T1 then has no stars, and nothing says so. The browser
  still has them, under the key "progress.replaced".

### What was tried

- **The rules, through a caller that wasn't committed.** All 13,664 aims at crossings 1 to 900, a
  quarter of them at 901 to 3,000, and every different run of tugs after each. No cord cut through a
  limb or differed from the weight's journey, no flight was cut off, and no weight came within reach
  without sliding. On each of the 5,360 different winning bridges, the next troop was called at
  once. No two monkeys met at a limb, and no bridge that either troop crossed seemed to rest on a
  limb too weak for it. The crossings up to 5,000 were all generated, each within 6 ms natively.
- **The built page, in Chromium,** by mouse, touch and keys, in windows from 320 to 1,920 pixels
  wide: the throws and captions of the ticket's seven cases, and neighbors that refuse. Also double
  presses on the win's three buttons, Skip ahead, the map's cards and Close, Enter and T held down,
  a win behind an open dialog, a drag let go outside the picture, a reload during a winning tug, and
  a save with 3,000 wins.
- **Not tried:** other browsers, a real phone, and listening to the sounds.
