# Reviews

## 2027-01-08, at 0a3fa21

One bug, and three gaps for the owner to decide.

### Bug: red's Space key also presses blue's button

**Input.** Open `/?pattern=12` in Chromium and race a friend. Red uses Space, and blue clicks the
"Blue" dive button with the mouse. Both dive for the first rockfall of Goat Meadow, once each:

| Seconds after "Go!" | What happens |
|-|-|
| 1.70 | Red puts Space down |
| 1.72 | Blue puts the mouse button down, on "Blue" |
| 1.78 | Red lets Space up |
| 1.82 | Blue lets the mouse button up |

**The right answer.** Both buses are on the back, and pass under their rockfalls. Each driver
pressed once, and SPEC.md says that your button plunges *your* bus. That's what happens if red uses
A in place of Space.

**What the program did.** Blue dived at 1.72, and popped up again at 1.78, when red let go. It hit
the rockfall, showed "Snagged! −1", and lost its stitch and its fare.

Blue gets the extra press when Space comes up while the mouse is down on blue's button, whichever
went down first. The obstacles are the same from either end, so the drivers often press together.
It didn't happen when blue clicked the cloth, or touched the button on an emulated touch screen.

### For the owner to decide

README.md names each of these, so none counts as a bug. All were seen on the page, in pattern 12.

1. **Should a bus that was flying "RIGHT OF WAY" be unpicked a hundredth of a second later?** On
   Goat Meadow, counting ticks (200 a second) from "Go!", red presses at 340, 550, 930 and 931, and
   blue at 340 and 584. They stand nose to nose, and red must give way. Both press in one frame, at
   1048. By 1052 blue is unpicked, having been told to give way for one frame. It's rare, and takes
   blue's own press, but SPEC.md wants right of way to be obvious before the buses meet.
2. **Should the head start be smaller than the ticket's on three ledges?** Against Mme Bobbin, with
   no presses, red is 26 behind at Running Scree and gets 2 stitches. It's 47 behind at Needle's Eye
   and gets none, with no word of why. The ticket gives 4 for both. Granny Knot Bend gives 3 at
   most. On The Tangle red gets all 4, but starts over a knot, so diving at "Go!" snags it.
3. **Should a reload throw away an unsaved sampler?** It goes back to the menu without asking, and
   the sampler can't be had again.

### Tried, with nothing wrong

- 1,500 whole matches by the rules, with random presses, between friends and against each driver.
  No bus was unpicked from the other side of the cloth, no wait passed 0.6 seconds, no head start
  was too long or sewn, and the gains and losses announced always matched the fares aboard. A person
  had under 0.6 seconds of warning only where it began with their own press, as README.md allows.
- 18 whole matches on the built page, with random keys, pauses, frames of 0 to 5,000 ms, and windows
  down to 200 by 150 and 60 by 900. Each ended with two clicks on Save and one on Race again. Nothing
  threw an error, a pause held the race, and each verdict was the sum of its scorecard.
- Real key, mouse and touch events: held keys, two fingers, a long press, Space after a click on each
  part of the page, and each way of closing the pause dialog.
- Odd values of `?pattern=` (negative, huge, empty, not a number, given twice), and a damaged setting
  for Mute.
- The countdown's commentary on the last five ledges, on 18 screens from 320 by 568 to 1920 by 1080.

Not tried: any browser but Chromium, a real phone, and listening to the sound.

## 2027-01-08, at 0fce485

A second look at the same code, mostly at what the picture shows. Two more bugs, the second of them
small, and one question for the owner. Ticks are 200 a second, counted from the match's first "Go!".

### Bug: in a wait after the buses have crossed, each pennant flies over the wrong bus

**Input.** Open `/?pattern=12` and race a friend. Red presses at ticks 340, 550 and 1055, and blue at
340, 584 and 936. So blue ducks, red drives over it, and red dives just before they're clear of each
other. That gives blue right of way, and the buses stand still so that red can pop up again. Look at
the cloth at tick 1115.

**The right answer.** Red is plainly told to give way, and blue plainly has right of way. SPEC.md says
that this must be obvious, and README.md says that the wait is there "so that the loser can still
duck", and that neither pennant "is ever given to the wrong bus".

**What the program did.** The black "GIVE WAY!" pennant was centred over *blue*, with blue's pole
under it and the crown on top of it. It hid half of the gold pennant, and the rest, reading "F WAY",
was over *red*. So red's driver sees gold over their own bus and "GIVE WAY!" over the rival's, which
tells them to hold their line. It stayed so for the wait, and at tick 1176 red was unpicked and lost
7 fares. It looked the same at 1280 by 800, 940 by 450 and 390 by 800. The poles' colours, the gilded
thread and the tray's commentary were right.

**It happens in ordinary play.** On Needle's Eye, a rockfall comes just after the meeting, and diving
for it in good time starts such a wait. Against Aunt Mabel on pattern 12, press at these ticks:

    311 584 1318 1591 3026 3300 3756 3894 4395 4669 6095 6368 6429 6594 6699 6972 8329 8603 8677
    8951 9460 9734 9808 10082 11387 11661 12355 12628 13909 14183 14484 14758 14996

The last press is 1.5 stitches before that rockfall would snag. The page then showed "GIVE WAY!" over
Mabel and a gold "OF WAY" over red, which was unpicked with 12 fares aboard. By the rules, a scripted
driver who dodges each obstacle, and ducks when told to, met a wait with the buses' centres over 1.5
stitches past each other in 19 of 100 matches against Aunt Mabel. It met none against the other two.

### Small bug: a new match shows the abandoned one's "Unpicked! −4"

**Input.** Open `/?pattern=12`, race a friend, and press nothing. As soon as blue is unpicked, press
Escape. Wait five seconds, and choose **Start again**.

**The right answer.** A clean ledge and a countdown, since nobody in the new match has been unpicked,
or has gained or lost a fare.

**What the program did.** "Unpicked! −4" and blue's fluff hung over the middle of the new ledge. The
words lasted 1.9 seconds, which is nearly all of the countdown, and two "+2"s lasted for half a second.
The new match's figures were right.

### For the owner to decide

4. **Should a Mute setting that can't be saved cover the dive buttons?** With `localStorage` made to
   throw, as it does where site data is blocked, Mute works but brings up "Your changes couldn't be
   saved on this device." At 390 by 700 that covers nearly all of both dive buttons, and at 844 by 390
   the commentary. It was still there 12 seconds later, in a race. It has a Dismiss button.

### Tried, with nothing wrong

- All 10,000 patterns that a match can draw: each ledge has as many red passengers as blue, and none
  stands where a rockfall would snag its bus.
- A whole match on the largest pattern, 4294967295, with ten presses a second. **Save the sampler**
  and **Race again** in the same instant gave a picture of the finished match, with the scorecard's
  figures.
- Three matches in a row, with Mute clicked in the first, and a double click on **Race again**. Each
  sampler began with its two buttons disabled, a late Space or Enter did nothing, and the page's count
  of nodes and listeners didn't grow.
- The menu and the pause dialog at 568 by 260, and the results on eight screens from 320 by 568 up.
  The longest head start commentary, with Mme Bobbin's name, put into the page on ten screens.
- Reduced motion on a phone, forced colours, default fonts of 20 and 24 pixels, Tab through the menu,
  the keys of Russian and French keyboards, and a browser with no `AudioContext`.

Not tried, again: any browser but Chromium, a real phone, and listening to the sound.
