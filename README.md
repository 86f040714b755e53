# Mini Golf Bank Shots

This page is for volunteers who are building a miniature golf course. You bend the rails of a hole,
and see how wide a range of putts would drop before anyone cuts the lumber. After every change the
page fires 36,000 putts, at every quarter of a degree and 25 strengths. It maps the ones that drop,
rates the hole, and prints a build sheet for it and a lumber order for the whole course.

It's written in Stet, and runs in the browser with no server of its own.

## Starting it

Run these commands in the project's top folder.

    stet run --watch    # Serves the page at http://127.0.0.1:8080.
    stet prove          # Proves the claims.
    stet test           # Runs the tests, which need Chromium.
    stet release        # Writes the site to site/dist, for any folder of a web host.

## An example

1. Run `stet run --watch`, and open http://127.0.0.1:8080. On your first visit you get three sample
   holes, with Rainbow open. It's rated **Friendly**, with a widest run of 9.75°, and 336 of 36,000
   putts drop.
2. Click the round knob at the top of rail A. In the strip under the plan, change Bow from 60 to 50,
   and press Enter. The rail flattens, and the strip says that it's 22' 6½" long.
3. Read the rating again. The hole is now **Tough**, with a widest run of 1.5°, and 81 putts drop.
   The best one is hit 75.5° left of the cup, at 10.5 ft/s.
4. Scroll down to the build sheet. The rails come to 52' 7¼" in all. Rail A is made of piece 1A-1,
   which is 12' 0", and piece 1A-2, which is 10' 8½". They're spliced 12' 0" from stake 1. Click
   "Print this sheet" to put it on paper.
5. Click "Lumber order" at the top of the page, and enter 9.50 in Price per board. The order is for
   16 boards of 12 feet, which make 23 pieces and cost $152.00. It warns that rail F of hole 3,
   Keyhole, is unbuildable. Click "Print the order" to put it on paper.

## Using it

- **Shape the hole.** Drag a round knob to bend a rail, or a square stake to move its end. You can
  also drag a whole rail, the tee or the cup. The strip under the plan takes exact figures, and
  adds, splits and removes rails.
- **Enter your materials.** They say how far a ball rolls on the carpet, what the rails take off its
  speed, and how tightly your boards will bend.
- **Read the map.** The widest run is gold. Point at any putt to see its path, and click to watch
  it. "Fire the fan" hits 360 balls at once.
- **Print the build sheet.** It has the stakes, the cut lengths, each rail's pieces and splices, and
  each curve's offsets.
- **Order the lumber.** Tick the holes to build, and describe your boards. The order says how many
  to buy, and how to cut each one.
- **Use the keys.** The arrows move the knob that has the focus by an inch, or by a quarter with
  Shift. Enter goes from a knob to its figures. Delete removes a rail, Escape cancels a drag, and
  Ctrl+Z and Ctrl+Shift+Z undo and redo.

## Limits

- Nobody has compared the page with a real hole. Its carpet is level, and its ball doesn't spin, hop
  or lip out. The materials' starting figures are guesses, so measure your own.
- Stet's pages are experimental, and this one has only been tried in Chromium.
- The page needs a web host, and doesn't open from a file. Any plain host will do.
- Materials are for one hole, so changing them leaves the other holes as they were.
- Rails may cross, and nothing warns of it.
- Holding Delete removes one rail after another.
- Moving a stake in and back can flatten a curve, since the bow that it loses on the way doesn't
  come back.
- Ctrl+Z in a field undoes only its text, and not the figure that was entered.
- A change in another browser tab ends Undo in this one.
- Only the order says to trim the boards. The build sheet doesn't, though its pieces allow for it.

## What's proved, and what's only tested

What's *proved* holds for every layout and course, and what's *only tested* has been tried on
examples. Most of the proofs are about the ball, the count, the bends and the lumber. Each rule
below says which of its parts are proved, and anything that it doesn't call proved is at most
tested. Two things are only tested throughout.

- The page itself is only tested. That covers how it takes what you drag and type, and all that it
  draws, says, prints and saves.
- A rail's curve and its cut length are worked out from its stakes and its bow by code that's only
  tested. The proofs about the ball and the lumber take them as given.

The proofs are about the answers that the code gives, and don't rule out its stopping with an error.
They allow a hundredth of an inch for rounding at the cup's rim, and a thousandth of an inch a second
at a bounce. They rely on a few ranges that are checked as it runs, such as that a direction's length
is 1.

## The rules

### Shaping a hole

- The plot is 24 by 12 feet, and a hole has up to 26 rails. Each is straight or part of a circle, up
  to a half, and its ends are at least three inches apart.
- A stake joins another that it's dropped on, or that the arrow keys take it exactly over. Only Undo
  or removing a rail parts them.
- Splitting a rail rounds its halves to quarter inches. That can change the count, and can leave one
  a hair off the plot.

**A figure is read as the number that was typed, or else it's refused.** Typed or pasted, it has to
be a plain decimal number, with at most its field's own mark. That's `$` before a price, or after the
number `%` for a percentage, `"` for inches or `'` for feet. Spaces round the number or its mark
don't matter. So `66"` and `$9.50` are taken, but `5'6`, `1/2`, `9,50` and `1e2` aren't, though the
page prints feet and fractions. A refusal gives both ends of the field's range, and the old figure
stays. Up and Down step a figure.

Once it's read, a place or a bow goes to the nearest quarter inch, so 52.1 becomes 52. A bow is cut
down to a half circle, and is refused if the rail would leave the plot.

- *Proved:* A number that's read or stepped is within its field's range.
- *Only tested:* Tests check which entries are taken, as what number, and what's then kept.

**The arrows, Delete and Backspace never change a part of a hole that's off the screen.** The arrows
scroll the page instead. A knob is off the screen when its middle is, or when zooming has taken it
out of the plan's frame. A rail that was picked by its board is off it when all of it is. None of
those keys changes a field that's out of sight, and Up and Down don't step the figure of a knob or a
rail that is. With the focus in the build sheet or the order, they never change a hole.

- *Only tested:* Tests try each kind of knob and field, on both sides of the screen's edge.

**Touching the plan never moves the page,** so a knob stays under the finger that drags it. A finger
on the plan doesn't scroll, so the plan always leaves room on a phone for a swipe that does. That's
under it when the phone is upright, and at each side when it's sideways.

- *Only tested:* Tests try twelve sizes in Chromium's touch emulation, and no real phone.

### How a hole plays

**A ball never passes through a rail.** A ball's route is a series of straight moves, from one bounce
to the next. As a safeguard, each rail has a *fence*, which is an unbroken line down its middle.
Every move is checked against it with no rounding.

A ball that goes six inches off the plot is a miss. So is one that's still rolling after 1,000
bounces, which is about ten laps of a circle. Hits in a row on one rail are called one bank, however
sharp they are.

- *Checked on every call, by checks that are proved:* Every point of a fence is within ⅜ of an inch
  of its rail's center line, or else the code stops with an error. No move touches a fence, or else
  the putt ends there as a miss.
- *Proved:* Every move is checked against all of the layout's rails, and no others. A route is
  unbroken from the tee, and goes on until the ball stops, leaves the plot, runs out of bounces or
  would touch a fence. The ball that you watch is on that route at every moment, and its trail cuts
  no corner.
- *Only tested:* Neither check ever has to step in. The whole ball keeps out of the wood, and it
  bounces only off wood and at the correct angle.

**A ball that's too fast rolls over the cup.** The limit is 64 inches a second for a ball that's dead
center, 48 halfway to the edge, and nothing at the edge. But a ball that would stop over the cup
always drops.

- *Proved:* A putt is counted only if its route comes to the cup, and the ball is slow enough there.
  A ball that rolls onto the cup slowly enough is always counted. Its speed at the cup is what it
  began that move with, less what the carpet took. A ball leaves the tee at the speed that it was
  hit, and never gains any. A putt that you watch drops if it was counted, and not otherwise, and
  one that drops ends at the cup.
- *Only tested:* No move begins over the cup, and no ball is left resting over it. Tests also check
  how much speed a rail takes, the timing of a ball that you watch, and where one that misses comes
  to rest.

**The same layout always gives the same count.**

- *Proved:* The count depends on nothing but the layout, and is the number of the fan's putts that
  drop. The order and the direction in which the rails were drawn don't change whether it's playable.
- *Only tested:* They don't change the count either. A saved or shared hole reads back the same, and
  native code and JavaScript agree on a few holes. Tests also check the angle of each aim.

**The rating is by the widest run.** A run is a range of neighboring aims that all drop at one
strength, since a player hits a putt only one way. A tie goes to the softer putt. Tough begins at 1°,
Fair at 3°, Friendly at 6° and Giveaway at 12°.

- *Proved:* Every putt in the run drops, no strength has a wider one, and no softer strength has one
  as wide. The scorecard's best aim and strength are a putt that drops. A playable hole is "No ace"
  if nothing drops, and not otherwise. A wider run is never rated harder.
- *Only tested:* Each rating begins where it should, and the best aim is the middle of the run. A run
  counts as one where it crosses the two ends of the map, directly away from the cup.

### What can be wrong with a hole

**A rail that's bent too tightly is marked as unbuildable,** though its hole is still rated. A sharp
joint is two boards, and is never marked. "Ease to fit" goes ahead wherever that leaves the tee and
the cup. The hole may then be "Not playable" or shut off, and Undo takes it back.

- *Proved:* A rail is found to be unbuildable, and flagged in the cut list, if its exact radius is
  under the Tightest bend, and not otherwise. "Ease to fit" leaves no such rail. It changes nothing
  but their bows, and flattens each no more than it has to.
- *Only tested:* The warnings name the rails that were found.

**A hole is "Not playable", and isn't rated,** if the ball doesn't fit on the tee, or between the cup
and a rail, or if the tee is in the cup.

- *Only tested:* Tests check which holes those are, and the reason that's given.

**A cup that's shut off is warned of,** on the page and on paper. That's when no ball could get to it
from the tee, in any number of strokes. A ball needs 3.18 inches between the middles of two boards,
and an opening that's narrower by more than a millionth of an inch counts as closed. A ball can go
round a rail that ends at the plot's edge, since it's still in play there.

- *Proved:* A hole that's "Not playable" is never found to be shut off.
- *Only tested:* Tests check which other holes are, and that no putt drops on one of them.

**A gap in the rails is warned of** if a ball fits through it, and could get to the edge of the plot.

- *Only tested:* Tests try holes with and without such a gap.

### The build sheet

**The build sheet gives the hole that was played.** Lengths, radii and offsets are to the middle of a
board that's 1½ inches thick. They're rounded to the nearest eighth of an inch, except that a radius
is rounded down. The browser's own Print gives the build sheet, except straight after "Print the
order".

- *Proved:* A stake's number is its place in the hole's list of stakes. A string has at least two
  offsets, evenly spaced and at most a foot apart, and the last is within a space of its end.
- *Only tested:* Every curve is on the sheet, all along its length, and every printed figure and
  side is right. The tests read the sheet's words back, peg out each curve, and expect it to be
  within a sixteenth of an inch of the rail that the ball was played against. They hold each cut
  length to the same.

### The lumber

**A crew that buys and cuts just what the order says has every ticked rail at full length.** The
order gets there in four steps.

1. *It sorts the holes into stocks.* Holes with the same Tightest bend are of one stock, and share
   boards. A stock has a Board length of 4 to 24 feet, a Price per board of up to $999.99, and an End
   trim of up to 6 whole inches. They're remembered while no hole uses it. The whole course has one
   Saw kerf, of up to ½ inch, and one Spare, of up to 6 inches.
2. *It trims each board.* The End trim comes off both ends, and is waste, so no piece has any of it.
   It includes its own saw cut, so it costs no kerf. A whole board is what's left between its trims,
   so a trim can move a splice or add one. Boards are still bought, priced and drawn at their full
   length. A trim never changes a count of putts or a rating.
3. *It divides each rail into the fewest pieces that cover its printed cut length.* From the rail's
   first stake, all but the last are whole boards. The Spare is added to the last piece, as far as a
   board allows. If a spliced rail's last piece is then under 2 feet, it becomes 2 feet, and the one
   before gives up the difference. On trimmed 4-foot boards, that can leave the one before under 2
   feet.
4. *It lays the pieces on boards.* It takes the longest piece first, and cuts each from the first
   board that has room. So the order of holes and rails doesn't change how many boards it takes,
   though that isn't always the fewest possible. One kerf, the width of a saw cut, is lost between
   neighboring pieces. The last piece may end exactly at the far trim. The offcut is what's left
   after one more kerf, and leaves out both trims.

The proofs cover much of that, but not all.

- *Proved:* Given a rail's cut length, its pieces follow step 3, add up to at least that length, and
  each fit on a board. Every piece of a spliced rail is over a foot, and is at least 2 feet unless
  it's from a 4-foot board that's trimmed. Each piece of a ticked rail is cut once, from a board of
  its hole's stock, and nothing else is cut. Every board has a piece, has room between its trims for
  its pieces and their kerfs, and has the right offcut. The stocks are in order of their tightest
  bend, each with its own length, price and trim.
- *Only tested:* The pieces go by the same cut length that's printed, and a trim changes no count of
  putts. Tests also check the labels, the costs, and where the build sheet gives and marks each
  splice. They check how many boards it takes, in any order of holes and rails, since the proofs
  alone would allow a board for every piece.

**The order shows the ticked holes.** These rules are only tested.

- A ticked hole that's unbuildable, "Not playable" or shut off is still counted, and is named at the
  top of the order.
- A stock that only unticked holes use isn't in the order. It still has its fields, since their
  build sheets go by its Board length and End trim.
- A stock that has a trim says so above its boards, and their drawings have a solid bar at each end.
- The boards are numbered straight through the stocks.
- The order follows a drag when it's let go.

### The course, saving and links

- A course has up to 18 holes. It's kept in one browser, with no file, and a deleted hole is gone
  after a reload.
- A course that an earlier version saved still opens. If it had no ticks then every hole is ticked,
  and if it had no trims then it has none.
- The row of tabs brings the open hole's whole tab into view, and never scrolls the page to do it. A
  name that's wider than the row is cut short there.

**Work on one hole leaves the others alone.**

- *Proved:* Changing, ticking, adding or deleting a hole keeps every other, in order and with its
  tick, and keeps the order's figures. A new hole is ticked, even if it's a copy or came from a link.
  When this browser tab takes another's changes, the same hole stays open if it's the only one that
  changed. If it didn't change, then it or an exact copy of it is open.
- *Only tested:* Undo and Redo open the hole that they change, if only by its tick. They leave the
  same one open when they change one of the order's figures.

**What's been saved wins,** so opening a hole never loses it. If another browser tab has changed the
holes, their ticks or the order's figures, this one takes them before it saves anything. It drops any
changes of its own that weren't saved, with a notice that stays until it's dismissed. Otherwise it
keeps work that it couldn't save, and saves it with the next change. Opening holes leaves an
unreadable save alone, and the first change replaces it. Until then, a hole that a link has added
isn't saved either.

- *Checked by the compiler:* Only one function saves anything.
- *Only tested:* That function keeps these rules. A browser has no lock on its storage, so if two
  tabs save within a few milliseconds of each other, one change may be lost.

**A link holds a copy of one hole,** with no tick and none of the order's figures. If the course has
that hole already, the link opens it. Otherwise it adds the hole, unless the course is full.

A link with a rail whose center line is more than an inch off the plot is refused as damaged, and
adds nothing. Every link to a hole that was shaped on the page opens. A saved course that has such a
rail opens too, but a link to that hole is refused until the rail is put right.

- *Only tested:* Tests try links with generated rails, and after splits and long sessions of shaping.

## The code

- site/src/rules has the geometry, the physics and the claims, with no vars or views. Begin with
  route.stet and survey.stet, or with order.stet for the lumber. figures.stet describes every field,
  and faults.stet has all that can be wrong with a hole. The longer proofs are in its proofs folder.
- site/src/state has what the page remembers, and site/src/views has what it shows. There,
  sight.stet decides when a key may change a hole.
- The page tests are in site/src, with a file for each subject, and share page_helpers.tests. The
  example above is a test in app.tests.
- The spec functions, wood.stet and the tests' slow models, such as referee.tests, repeat the code's
  sums on purpose. Keep each apart from the code that it checks, or one slip would change both.

The page uses Stet's look, icons, tabs, menus, dialog, toasts, tooltips, shortcuts, data_table,
zoomable and undo. It leaves out panes, since the plan has a fixed shape and the page scrolls. A
curve's offsets aren't a data_table, since they're one row of pairs that has to wrap to fit the
paper. Nor are the order's boards, which are drawings.
