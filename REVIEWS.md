# Reviews

## 2027-01-08, at 08a6cd2

One bug. None was found in the physics, the build sheet's figures or the order's sums.

### The bug

**Backspace or Delete in the lumber order removes a rail that's out of sight, without a word.**

- *Input:* On the sample course, click the round knob of Rainbow's rail A. Click "Lumber order",
  which scrolls the plan well off the screen. Press Backspace. It's the same with the focus on one of
  the order's tick boxes, where either key does it. Those are one Shift+Tab from Board length.
- *Right answer:* Rainbow keeps its four rails, and the order stays at 16 boards for 23 pieces.
  Nothing in the order shows that a rail is selected, and someone who's correcting a figure there
  isn't asking to change a hole.
- *What it did:* It removed the 23-foot rail, and saved that. The order became 14 boards for 21
  pieces. There was no notice, and Rainbow wasn't named at the top, so that order could be printed
  and bought. Undo brings the rail back, but not after a reload.

### For the owner to decide

Each of these was seen, and could have been meant. README.md already gives the last three.

1. **Feet and fractions are misread.** The page prints them everywhere, but Chromium drops their
   marks as they're typed, and what's left is taken. `5'6` in From left is 56 inches, `2'6` in
   Tightest bend is 26, `1/2` in Bow is 12, and `9,50` in Price per board is $950.
2. **Moving a stake can flatten a curve for good.** Move Horseshoe's stake 2 down six inches and
   back with the arrow keys. Rail B's bow goes from 56 to 53, and the count from 48 to 66.
3. **"Undo brings it back" can stop being true.** Delete Rainbow, and open a shared link in another
   tab. The first tab's Undo is now disabled, and Rainbow is gone.
4. **Ctrl+Z in a field undoes only its text.** Enter an End trim of 2, and press Ctrl+Z. The field
   says 0, and the order still says to trim 2". Clicking Undo then puts the field back to 2.
5. **Rails may cross.** Two that make an X are both "OK" on the cut list, with no joint or warning.
6. **It doesn't open from a file.** SPEC.md says "no server", but the built index.html, opened from
   disk, says "Put it on a web server". Any plain web host will do.
7. **A damaged save is easily replaced.** With a save that's cut short, the notice goes after about
   five seconds. One tick then replaces the save with the samples, and nothing more is said.
8. **Two tabs that save at the same instant lose a change,** with no notice. A script did that in 8
   tries of 10. One person couldn't.
9. **A spliced piece can be 1' 1",** from trimmed 4-foot boards. That's README.md's open question.

### What was tried

- **The built page, in Chromium:** drags at five window sizes, zoomed in and off the plan; a typed
  figure followed by a click or a tap elsewhere; odd figures and names; 130 steps of Undo; links
  twice, cut short and over an unreadable save; two tabs; full storage; Back from another page; and
  18 stocks. The order and the first pages of a 26-rail sheet were looked at as PDFs.
- **The order:** 60 random courses, up to 18 holes of 26 rails, were read off the page and compared
  with a separate model. All 4,463 boards agreed, in pieces and offcuts, and so did the total costs.
- **The physics:** 3,257 random playable holes, some with small gaps, were fired as native code. No
  fence stepped in, no ball left a hole that had no gap warning, none dropped in a cup that was shut
  off, and drawing the rails backward changed no count. The slowest hole tried, with the tee in a
  tiny ring and 26 rails, took about five seconds to load in Chromium.
- **What's called proved:** In a copy, the claims on runs, ratings, pieces, the order and the sheet
  were still proved with each of these slips in place: a run that stops behind the tee, a curve cut
  to the length of its string, and curves left off the sheet or marked only halfway. The program has
  none of them. README.md has to call those things tested.
