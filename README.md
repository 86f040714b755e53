# Mini Golf Bank Shots

Bend the rails of a miniature golf hole, and see how wide a range of putts would drop before anyone
cuts the lumber. After every change the page fires 36,000 putts, at every quarter of a degree and 25
strengths. It maps the ones that drop, and rates the hole by its widest run of angles.

It's a web page with no server, written in Stet. Stet's pages are experimental, and this one has
only been tried in Chromium.

    stet run --watch    # serves it on this computer
    stet prove          # proves the claims
    stet test           # runs the tests, some of them in Chromium
    stet release        # writes the site to site/dist, which works from any folder

## Using it

- **Shape the hole.** Drag a round knob to bend a rail, a square stake to move its end, or the rail
  itself, the tee or the cup. Drop one stake on another to join two rails. The strip under the plan
  takes exact figures, and adds, splits and removes rails.
- **Enter your materials:** how far a ball rolls on the carpet, what the rails take off its speed,
  and the tightest bend that your boards will make.
- **Read the map.** Gold is the widest run. Point at any putt to see its path, and click to watch
  it. "Fire the fan" hits 360 balls at once.
- **Print the build sheet.** It has the stakes, the cut lengths and each curve's offsets.
- **Keep a course** of up to 18 holes, which is saved in the browser. A link sends a copy of one.

The arrow keys move the knob that has the focus by an inch, or a quarter with Shift. Delete removes
a rail, Escape cancels a drag, and Ctrl+Z and Ctrl+Shift+Z undo and redo.

## Open questions

- **Is a run of angles at one strength, or at any?** Here it's at one, since a player hits a putt
  only one way. A tie goes to the softer putt.
- **Where should the ratings begin?** Tough at 1°, Fair at 3°, Friendly at 6° and Giveaway at 12°
  are our own choice.
- **How close is it to a real hole?** Nobody has compared them. The carpet is level, and the ball
  doesn't spin, hop or lip out. The materials' starting figures are guesses, so measure your own.

## The rules that it keeps

The proofs are about calls that return. They don't show that the code never panics.

**A ball never passes through a rail.** Each rail has a fence of straight pieces from one end to the
other, and every move of the ball is checked against the fences in whole numbers. It's proved that a
putt's route is unbroken from the tee and touches no fence. That holds because a move which failed
the check would end the putt as a miss. It's only tested that the check never has to step in, that a
fence lies inside its rail, that the whole ball keeps out of the wood, and that the bounces are
right.

**A ball that's too fast rolls over the cup.** It's proved that no putt is counted as dropping
unless it comes to the rim at 64 inches a second or less, and that one which is that slow and dead
center does drop. The lower limit for a ball that's off center is only tested. So is working out
where a route crosses the cup and how fast, and that a putt which you watch ends as it was counted.

**The same layout always gives the same count.** It's proved that the count depends on nothing but
the layout, and that it's the number of the fan's putts that drop. It's only tested that the order
and the direction in which the rails were drawn don't matter, and that native code and JavaScript
agree on the sample holes.

**A rail that's bent too tightly is marked as unbuildable.** It's proved that a rail is listed just
when its exact radius is under the material's limit, and that "Ease to fit" leaves none that is.

**The rating is by the widest run.** It's proved that every putt in the run drops, and that no
strength has a wider one.

Everything that the page draws, prints and saves is only tested. That includes the marks on the
plan, and the build sheet's lengths and offsets.

## Other things that you'd notice

- The plot is 24 by 12 feet, and a hole has up to 26 rails. Each is straight or part of a circle, up
  to a half, with its ends at least three inches apart.
- Lengths, radii and offsets are to the middle of a board that's 1½ inches thick. They're rounded to
  the nearest eighth of an inch, except that a radius is rounded down.
- Where rails meet or cross, that's a joint and not a bend, so it's never marked.
- A hole with an unbuildable rail is still rated. One isn't if the ball doesn't fit on the tee, or
  between the cup and a rail, or if the tee is in the cup.
- A ball that goes six inches off the plot is a miss. So is one that's still rolling after 1,000
  bounces, which is about ten laps of a circle.

## The code

- site/src/rules has the geometry, the physics and the claims, with no vars or views. Begin with
  route.stet and survey.stet.
- site/src/state has what the page remembers, and site/src/views has what it shows.
- The page tests are in site/src.

It uses Stet's look, icons, tabs, menus, dialog, toasts, tooltips, shortcuts, data_table, zoomable
and undo. It leaves out panes, since the plan has a fixed shape and the page scrolls. A curve's
offsets aren't a data_table, since they're one row of pairs that has to wrap to fit the paper.
