# Mini Golf Bank Shots

Bend the rails of a miniature golf hole, and see how wide a range of putts would drop before anyone
cuts the lumber. After every change the page fires 36,000 putts, at every quarter of a degree and 25
strengths. It maps the ones that drop, and rates the hole by its widest run of angles.

It's a web page with no server, written in Stet. Stet's pages are experimental, and this one has
only been tried in Chromium.

Nobody has compared it with a real hole. The carpet is level, and the ball doesn't spin, hop or lip
out. The materials' starting figures are guesses, so measure your own.

    stet run --watch    # serves it on this computer
    stet prove          # proves the claims
    stet test           # runs the tests, which need Chromium for the page
    stet release        # writes the site to site/dist, which works from any folder

## Using it

- **Shape the hole.** Drag a round knob to bend a rail, a square stake to move its end, or the rail
  itself, the tee or the cup. Drop one stake on another to join two rails. The strip under the plan
  takes exact figures, and adds, splits and removes rails.
- **Enter your materials:** how far a ball rolls on the carpet, what the rails take off its speed,
  and the tightest bend that your boards will make.
- **Read the map.** Gold is the widest run. Point at any putt to see its path, and click to watch
  it. "Fire the fan" hits 360 balls at once.
- **Print the build sheet.** It has the stakes, the cut lengths, each rail's pieces and splices, and
  each curve's offsets.
- **Order the lumber.** Tick the holes to build, and enter your boards' length and price, and how
  much you trim off their ends. The order says how many to buy, and how to cut each one.
- **Keep a course** of up to 18 holes, which is saved in the browser. A link sends a copy of one.

The arrow keys move the knob that has the focus by an inch, or a quarter with Shift. Enter goes from
a knob to its figures. Delete removes a rail, Escape cancels a drag, and Ctrl+Z and Ctrl+Shift+Z
undo and redo. Type a figure as a plain decimal, such as 66 or 0.5, and not as 5'6 or 1/2.

## The rules that it keeps

*Proved* means for every layout and course, and *only tested* means on examples. The proofs are about
the answers that the code gives, and don't rule out its stopping with an error. They allow for
rounding: a hundredth of an inch at the cup's rim, and a thousandth of an inch a second at a bounce.
They rely on a few ranges that are checked as it runs, such as that a direction's length is 1.

Two things are only tested, for all of the rules below:

- **The page itself:** how it takes what you drag and type, and all that it draws, prints and saves.
- **A rail's curve and its cut length,** as they're worked out from its stakes and its bow. The
  proofs about the ball and the lumber take those as given.

**A ball never passes through a rail.** A ball's route is a series of straight moves, from one bounce
to the next. As a safeguard, each rail has a *fence*: an unbroken line down its middle, which every
move is checked against with no rounding.

- *Checked on every call, by checks that are proved:* Every point of a fence is within ⅜ of an inch
  of its rail's center line, or else the code stops with an error. No move touches a fence, or else
  the putt ends there as a miss.
- *Proved:* Every move is checked against all of the layout's rails, and no others. A route is
  unbroken from the tee, and goes on until the ball stops, leaves the plot, has bounced 1,000 times
  or would touch a fence. The ball that you watch is on that route at every moment, and its trail
  cuts no corner.
- *Only tested:* That neither check ever has to step in, that the whole ball keeps out of the wood,
  and that it bounces only off wood and at the correct angle.

**A ball that's too fast rolls over the cup.** The limit is 64 inches a second for a ball that's dead
center, 48 halfway to the edge, and nothing at the edge. But a ball that would stop over the cup
always drops.

- *Proved:* A putt is counted only if its route comes to the cup, and the ball is slow enough there.
  A ball that rolls onto the cup slowly enough is always counted. Its speed at the cup is what it
  began that move with, less what the carpet took. A ball leaves the tee at the speed that it was
  hit, and never gains any. A putt that you watch drops if it was counted, and not otherwise, and
  one that drops ends at the cup.
- *Only tested:* How much speed a rail takes, that no move begins over the cup, and that no ball is
  left resting over it. So are the timing of a ball that you watch, and where one that misses comes
  to rest.

**The same layout always gives the same count.**

- *Proved:* The count depends on nothing but the layout, and is the number of the fan's putts that
  drop. The order and the direction in which the rails were drawn don't change whether it's playable.
- *Only tested:* That they don't change the count either, that a saved or shared hole reads back the
  same, and that native code and JavaScript agree on a few holes. So are the angle of each aim, and
  which holes are refused as not playable.

**A rail that's bent too tightly is marked as unbuildable.**

- *Proved:* A rail is listed, and flagged in the cut list, if its exact radius is under the Tightest
  bend, and not otherwise. "Ease to fit" leaves no such rail. It changes nothing but their bows, and
  flattens each no more than it has to.

**The rating is by the widest run.** A run is a range of neighboring aims that all drop at one
strength, since a player hits a putt only one way. A tie goes to the softer putt. Tough begins at 1°,
Fair at 3°, Friendly at 6° and Giveaway at 12°.

- *Proved:* Every putt in the run drops, no strength has a wider one, and no softer strength has one
  as wide. The scorecard's best aim and strength are a putt that drops. A playable hole is "No ace"
  if nothing drops, and not otherwise. A wider run is never rated harder.
- *Only tested:* Where each rating begins, and that the best aim is the middle of the run. So is that
  a run counts as one where it crosses the two ends of the map, directly away from the cup.

**A cup that's shut off is warned of,** on the page and on paper. That's when no ball could get to it
from the tee, in any number of strokes. A ball needs 3.18 inches between the middles of two boards,
and an opening that's narrower by more than a millionth of an inch counts as closed. A ball is in
play until it's six inches off the plot, so it can go round a rail that ends at the plot's edge.

- *Proved:* A hole that's "Not playable" is never said to be shut off.
- *Only tested:* Which other holes are, and that no putt drops on one of them.

**The build sheet gives the hole that was played.**

- *Proved:* Only how the stakes are numbered, and how offsets are spaced along a string. There are at
  least two, evenly spaced and at most a foot apart, and the last is within a space of its end.
- *Only tested:* That every curve is on the sheet, all along its length, and every printed figure
  and side. The tests read the sheet's words back, peg out each curve, and expect it to be within a
  sixteenth of an inch of the rail that the ball was played against. They hold each cut length to
  the same.

**A rail is cut in the fewest pieces that cover its printed cut length.** From its first stake, all
but the last are whole boards. A whole board is what's left between its trims, so a trim can move a
splice or add one. The Spare is added to the last piece, as far as a board allows. If a spliced
rail's last piece is then under 2 feet, it becomes 2 feet, and the one before gives up the
difference. On trimmed 4-foot boards, that can leave the one before under 2 feet.

- *Proved:* Given a rail's cut length, its pieces follow that rule, and none is longer than a board.
  Every piece of a spliced rail is over a foot, and is at least 2 feet unless it's from a 4-foot
  board that's trimmed.
- *Only tested:* That this cut length is the one that's printed. So are the labels, and where the
  build sheet gives and marks each splice.

**A crew that buys and cuts just what the order says has every ticked rail at full length.** Holes
with the same Tightest bend are of one *stock*, and share boards. One kerf, the width of a saw cut,
is lost between neighboring pieces, and the offcut is what's left after one more. The plan takes the
longest piece first, and cuts each from the first board that has room, so the order of holes and
rails doesn't change how many boards it takes.

- *Proved:* The pieces of every ticked rail add up to at least its cut length. Each is cut once, from
  a board of its hole's stock, and nothing else is cut. Every board has a piece, has room for its
  pieces and the kerfs between them, and has the right offcut. The stocks are in order of their
  tightest bend, each with its own length, price and trim.
- *Only tested:* The costs, which holes the order warns of, and how many boards it takes, in any
  order of holes and rails. The proofs alone would allow a board for every piece.

**No piece has any of a trimmed end in it.** A stock's End trim comes off both ends of each of its
boards, and is waste. It includes its own saw cut, so it costs no kerf. The last piece may end
exactly at the far trim, and the offcut leaves out both. Boards are still bought, priced and drawn at
their full length. A trim never changes a count of putts or a rating.

- *Proved:* With a kerf between each two, all of a board's pieces fit between its trims, and its
  offcut includes neither trim.
- *Only tested:* The drawing, the line that says to trim, the cost, and that a trim changes no count
  of putts.

**Work on one hole leaves the others alone.**

- *Proved:* Changing, ticking, adding or deleting a hole keeps every other, in order and with its
  tick, and keeps the order's figures. A new hole is ticked. When this tab takes another's changes,
  the same hole stays open if it's the only one that changed. If it didn't change, then it or an
  exact copy of it is open.
- *Only tested:* That Undo and Redo open the hole that they change, if only by its tick, and that
  they leave the same one open when they change one of the order's figures.

**The arrows, Delete and Backspace never change a part of a hole that's off the screen.** The arrows
scroll the page instead. A knob is off the screen when its middle is, or when zooming has taken it
out of the plan's frame. A rail that was picked by its board is off it when all of it is. None of
those keys changes a field that's out of sight, and Up and Down don't step the figure of a knob or a
rail that is. With the focus in the build sheet or the order, they never change a hole.

- *Only tested:* All of this, for each kind of knob and field, on both sides of the screen's edge.

**A figure is read as the number that was typed, or else it's refused.** Typed or pasted, it has to
be a plain decimal number, with at most its field's own mark: `$` before a price, or after the
number `%` for a percentage, `"` for inches or `'` for feet. Spaces round the number or its mark
don't matter. So `66"` and `$9.50` are taken, but `5'6`, `1/2`, `9,50` and `1e2` aren't, though the
page prints feet and fractions. A refusal gives the field's range, and the old figure stays. Up and
Down step a figure.

- *Proved:* A number that's read or stepped is within its field's range.
- *Only tested:* Which entries are taken, and as what number.

**Touching the plan never moves the page,** so a knob stays under the finger that drags it. A finger
on the plan doesn't scroll, so the plan always leaves room on a phone for a swipe that does. That's
under it when the phone is upright, and at each side when it's sideways.

- *Only tested:* All of this, in Chromium's touch emulation at twelve sizes, and not on a real phone.

**A link with a rail that's more than an inch off the plot is refused as damaged,** and adds nothing.
That's measured to the rail's center line. Every link to a hole that was shaped on the page opens. A
saved course that already has such a rail opens too, but a link to that hole is refused until the
rail is put right.

- *Only tested:* All of this, on generated rails, splits and long sessions of shaping.

**What's been saved wins,** so opening a hole never loses it. If another tab has changed the holes,
their ticks or the order's figures, this one takes them before it saves anything. It drops any
changes of its own that weren't saved, with a notice that stays until it's dismissed. Otherwise it
keeps work that it couldn't save, and saves it with the next change. Opening holes leaves an
unreadable save alone, and the first change replaces it. Until then, a hole that a link has added
isn't saved either.

- *Checked by the compiler:* Only one function saves anything.
- *Only tested:* That it keeps these rules. A browser has no lock on its storage, so if two tabs save
  within a few milliseconds of each other, one change may be lost.

## Other things that you'd notice

- The plot is 24 by 12 feet, and a hole has up to 26 rails. Each is straight or part of a circle, up
  to a half, with its ends at least three inches apart.
- Lengths, radii and offsets are to the middle of a board that's 1½ inches thick. They're rounded to
  the nearest eighth of an inch, except that a radius is rounded down.
- A hole with an unbuildable rail is still rated. One isn't if the ball doesn't fit on the tee, or
  between the cup and a rail, or if the tee is in the cup.
- "Ease to fit" goes ahead, wherever that leaves the tee and the cup. The hole may then be "Not
  playable" or shut off, and Undo takes it back.
- A stake joins another that it's dropped on, or that the arrow keys take it exactly over. Only Undo
  or removing a rail parts them. A sharp joint is two boards, and is never marked as unbuildable.
- A place or a bow is read as typed, and then goes to the nearest quarter inch, so 52.1 becomes 52.
  A bow is cut down to a half circle, and is refused if the rail would leave the plot.
- The row of tabs brings the open hole's whole tab into view, and never scrolls the page to do it. A
  name that's wider than the row is cut short there.
- A course is kept in one browser, with no file. A link saves one hole, and a deleted hole is gone
  after a reload.
- Every hole begins ticked, even a copy or one from a link. A link carries no tick and none of the
  order's figures. A ticked hole that's unbuildable, "Not playable" or shut off is still counted,
  and is named at the top of the order.
- A stock's Board length (4 to 24 feet), Price per board (up to $999.99) and End trim (up to 6 whole
  inches) are remembered while no hole uses it. The course has one Saw kerf (up to ½ inch) and one
  Spare (up to 6 inches). A course that was saved before there were trims opens with none.
- A stock that has a trim says so above its boards, and their drawings have a solid bar at each end.
- A stock that only unticked holes use isn't in the order, but still has its fields, since their
  build sheets go by its Board length and End trim.
- The order follows a drag when it's let go. Its boards are numbered straight through the stocks.
  The plan isn't always the one with the fewest boards.
- The browser's own Print gives the build sheet, except straight after "Print the order".
- Splitting a rail rounds its halves to quarter inches, which can change the count, and can leave
  one a hair off the plot.
- Hits in a row on one rail are called one bank, however sharp they are.
- A gap in the rails is warned of if a ball fits through it, and could get to the edge of the plot.
- A ball that goes six inches off the plot is a miss. So is one that's still rolling after 1,000
  bounces, which is about ten laps of a circle.

## Limits

- The page needs a web host, and doesn't open from a file. Any plain host will do.
- Materials are for one hole, so a figure that you've measured has to be entered for each.
- Rails may cross, and nothing warns of it.
- Holding Delete removes one rail after another.
- Moving a stake in and back can flatten a curve, since its bow is cut down to a half circle on the
  way.
- Ctrl+Z in a field undoes only its text, and not the figure that was entered.
- A change in another browser tab ends Undo in this one.
- Only the order says to trim the boards. The build sheet doesn't, though its pieces allow for it.

## The code

- site/src/rules has the geometry, the physics and the claims, with no vars or views. Begin with
  route.stet and survey.stet, or with order.stet for the lumber. The longer proofs are in its proofs
  folder, and referee.tests has a plain model of the physics, which has to stay apart from the code
  that it judges.
- site/src/state has what the page remembers, and site/src/views has what it shows.
- The page tests are in site/src.

It uses Stet's look, icons, tabs, menus, dialog, toasts, tooltips, shortcuts, data_table, zoomable
and undo. It leaves out panes, since the plan has a fixed shape and the page scrolls. A curve's
offsets aren't a data_table, since they're one row of pairs that has to wrap to fit the paper. Nor
are the order's boards, which are drawings.
