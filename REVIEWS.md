# Reviews

## 2027-01-08, at 0a3fa21

One bug, and three gaps for the owner to decide.

### Bug: red's Space key also presses blue's button

**Input.** Open `/?pattern=12` in Chromium and race a friend. Red uses Space, and blue clicks the
"Blue" dive button with the mouse. Both dive for the first rockfall of Goat Meadow, once each:

| Seconds after "Go!" | What happens |
|-|-|
| 1.70 | Red puts Space down |
| 1.72 | Blue puts the mouse button down, on "Blue" |
| 1.78 | Red lets Space up |
| 1.82 | Blue lets the mouse button up |

**The right answer.** Both buses are on the back, and pass under their rockfalls. Each driver
pressed once, and SPEC.md says that your button plunges *your* bus. That's what happens if red uses
A in place of Space.

**What the program did.** Blue dived at 1.72, and popped up again at 1.78, when red let go. It hit
the rockfall, showed "Snagged! −1", and lost its stitch and its fare.

Blue gets the extra press when Space comes up while the mouse is down on blue's button, whichever
went down first. The obstacles are the same from either end, so the drivers often press together.
It didn't happen when blue clicked the cloth, or touched the button on an emulated touch screen.

### For the owner to decide

README.md names each of these, so none counts as a bug. All were seen on the page, in pattern 12.

1. **Should a bus that was flying "RIGHT OF WAY" be unpicked a hundredth of a second later?** On
   Goat Meadow, counting ticks (200 a second) from "Go!", red presses at 340, 550, 930 and 931, and
   blue at 340 and 584. They stand nose to nose, and red must give way. Both press in one frame, at
   1048. By 1052 blue is unpicked, having been told to give way for one frame. It's rare, and takes
   blue's own press, but SPEC.md wants right of way to be obvious before the buses meet.
2. **Should the head start be smaller than the ticket's on three ledges?** Against Mme Bobbin, with
   no presses, red is 26 behind at Running Scree and gets 2 stitches. It's 47 behind at Needle's Eye
   and gets none, with no word of why. The ticket gives 4 for both. Granny Knot Bend gives 3 at
   most. On The Tangle red gets all 4, but starts over a knot, so diving at "Go!" snags it.
3. **Should a reload throw away an unsaved sampler?** It goes back to the menu without asking, and
   the sampler can't be had again.

### Tried, with nothing wrong

- 1,500 whole matches by the rules, with random presses, between friends and against each driver.
  No bus was unpicked from the other side of the cloth, no wait passed 0.6 seconds, no head start
  was too long or sewn, and the gains and losses announced always matched the fares aboard. A person
  had under 0.6 seconds of warning only where it began with their own press, as README.md allows.
- 18 whole matches on the built page, with random keys, pauses, frames of 0 to 5,000 ms, and windows
  down to 200 by 150 and 60 by 900. Each ended with two clicks on Save and one on Race again. Nothing
  threw an error, a pause held the race, and each verdict was the sum of its scorecard.
- Real key, mouse and touch events: held keys, two fingers, a long press, Space after a click on each
  part of the page, and each way of closing the pause dialog.
- Odd values of `?pattern=` (negative, huge, empty, not a number, given twice), and a damaged setting
  for Mute.
- The countdown's commentary on the last five ledges, on 18 screens from 320 by 568 to 1920 by 1080.

Not tried: any browser but Chromium, a real phone, and listening to the sound.
