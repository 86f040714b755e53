# Reviews

Each review describes the page as it was then. Both bugs, and points 1, 10 and 13, have since been
fixed. The owner has settled that the other points stay as built.

## 2027-01-08, at 08a6cd2

One bug. None was found in the physics, the build sheet's figures or the order's sums.

### The bug

**Backspace or Delete in the lumber order removes a rail that's out of sight, without a word.**

- *Input:* On the sample course, click the round knob of Rainbow's rail A. Click "Lumber order",
  which scrolls the plan well off the screen. Press Backspace. It's the same with the focus on one of
  the order's tick boxes, where either key does it. Those are one Shift+Tab from Board length.
- *Right answer:* Rainbow keeps its four rails, and the order stays at 16 boards for 23 pieces.
  Nothing in the order shows that a rail is selected, and someone who's correcting a figure there
  isn't asking to change a hole.
- *What it did:* It removed the 23-foot rail, and saved that. The order became 14 boards for 21
  pieces. There was no notice, and Rainbow wasn't named at the top, so that order could be printed
  and bought. Undo brings the rail back, but not after a reload.

### For the owner to decide

Each of these was seen, and could have been meant. README.md already gives the last three.

1. **Feet and fractions are misread.** The page prints them everywhere, but Chromium drops their
   marks as they're typed, and what's left is taken. `5'6` in From left is 56 inches, `2'6` in
   Tightest bend is 26, `1/2` in Bow is 12, and `9,50` in Price per board is $950.
2. **Moving a stake can flatten a curve for good.** Move Horseshoe's stake 2 down six inches and
   back with the arrow keys. Rail B's bow goes from 56 to 53, and the count from 48 to 66.
3. **"Undo brings it back" can stop being true.** Delete Rainbow, and open a shared link in another
   tab. The first tab's Undo is now disabled, and Rainbow is gone.
4. **Ctrl+Z in a field undoes only its text.** Enter an End trim of 2, and press Ctrl+Z. The field
   says 0, and the order still says to trim 2". Clicking Undo then puts the field back to 2.
5. **Rails may cross.** Two that make an X are both "OK" on the cut list, with no joint or warning.
6. **It doesn't open from a file.** SPEC.md says "no server", but the built index.html, opened from
   disk, says "Put it on a web server". Any plain web host will do.
7. **A damaged save is easily replaced.** With a save that's cut short, the notice goes after about
   five seconds. One tick then replaces the save with the samples, and nothing more is said.
8. **Two tabs that save at the same instant lose a change,** with no notice. A script did that in 8
   tries of 10. One person couldn't.
9. **A spliced piece can be 1' 1",** from trimmed 4-foot boards. That's README.md's open question.

### What was tried

- **The built page, in Chromium:** drags at five window sizes, zoomed in and off the plan; a typed
  figure followed by a click or a tap elsewhere; odd figures and names; 130 steps of Undo; links
  twice, cut short and over an unreadable save; two tabs; full storage; Back from another page; and
  18 stocks. The order and the first pages of a 26-rail sheet were looked at as PDFs.
- **The order:** 60 random courses, up to 18 holes of 26 rails, were read off the page and compared
  with a separate model. All 4,463 boards agreed, in pieces and offcuts, and so did the total costs.
- **The physics:** 3,257 random playable holes, some with small gaps, were fired as native code. No
  fence stepped in, no ball left a hole that had no gap warning, none dropped in a cup that was shut
  off, and drawing the rails backward changed no count. The slowest hole tried, with the tee in a
  tiny ring and 26 rails, took about five seconds to load in Chromium.
- **What's called proved:** In a copy, the claims on runs, ratings, pieces, the order and the sheet
  were still proved with each of these slips in place: a run that stops behind the tee, a curve cut
  to the length of its string, and curves left off the sheet or marked only halfway. The program has
  none of them. README.md has to call those things tested.

## 2027-01-08, second review, at b2f62f9

One more bug. No code has changed since the review above, so its bug is still open too.

### The bug

**On a phone that's held sideways, one touch on the plan hides the rest of the page, and no swipe
brings it back.**

- *Input:* Open the sample course on a touch screen of 844 by 390, and tap anywhere on the plan. This
  was Chromium's touch emulation, and not a real phone.
- *Right answer:* The volunteer can still get to the rating, the materials and Undo. Seeing the
  rating after a drag is what the page is for.
- *What it did:* The page jumped 151 pixels, so that the plan filled the screen. It then didn't move
  for any of 12 swipes, up and down at six places, or for one in the margin. A reload came back to
  the same place. Turning the phone upright got out. If the first touch is a drag, the page jumps
  under the finger, and the knob follows 151 pixels above it. At 915 by 412, none of this happens.

### For the owner to decide

Each of these was seen, and could have been meant. The numbers go on from the list above.

10. **The arrow keys change a hole while the plan is off the screen.** Click Rainbow's rail A knob,
    press Page Down, and press Down ten times to read on. The page doesn't scroll. The rail's cut
    length goes from 23' 5⅝" to 22' 6½", and the hole from Friendly with 336 putts to Tough with 81.
    That's saved, with no notice. README.md does say that the arrows move the knob that has the
    focus, but this does the same harm as the Backspace bug, and is easier to do by accident.
11. **Holding Delete removes one rail after another.** Click Rainbow's rail A knob, and hold the key
    for five repeats: all four rails go. A second press also takes the next rail, whose knob now has
    the focus, though the strip under the plan shows that nothing is selected.
12. **A tab that's still on the page from before trims erases them.** Leave that page (57cbc1a) open.
    In today's, untick Rainbow, and set Board length to 16 and End trim to 2, which is 10 boards.
    Just open Horseshoe in the old tab. Today's then has no trim and 9 boards, with no notice or Undo.
13. **The open hole's tab can be out of sight.** In a window 1,366 pixels wide, add five Doglegs. The
    tabs don't scroll to hole 8, even after a reload, so nothing near the plan says which is open.
14. **The build sheet doesn't mention a trim.** With 4-foot boards and an End trim of 6, it says
    "These are from 4-foot boards", and lists pieces of 3' 0". Only the order says to trim first.
15. **Materials are for one hole, and the form doesn't say so.** Enter a measured Carpet roll of 6 on
    Rainbow, and Horseshoe is still rated with the guess of 10.

### What was tried

Nothing else went wrong in any of this.

- **Long sessions, in Chromium:** 20 of 70 random steps each, with drags, joins, splits, typed
  figures, ticks, new and deleted holes, Escape, Undo and Redo. After each step, the sheet's stakes,
  cut lengths and Unbuildable marks were compared with a separate model of what was saved. Undo and
  Redo gave back just the earlier courses, and each session read the same after a reload.
- **The map:** at 450 cells on three holes, its color agreed with the putt that's described there.
- **Touch and keys:** phones and tablets, upright and sideways; drags on a zoomed plan; the wheel
  over a field; and Ctrl+Z after the control that had the focus has gone.
- **Hosts and paper:** a subfolder, a plain http host (where a link is still copied), links with a
  query or stray punctuation, and blocked storage. All six pages of a 26-rail sheet were looked at
  as a PDF, printed from dark mode, and so was a rail in eight pieces on A4.
- **Exact ties, as native code:** 1,280 closed holes with everything on a one-foot grid, at the ends
  of the ranges for rebound and drag. No fence stepped in, no ball got out, none was warned of a gap,
  and each had the same count as its mirror image. 2.7 million rails passed the fence's own check.
