# Read It Any Way Round

A comic page with no reading order. Draw one path through its sixteen panels, and each is inked to
show what its event means at that point in Pip's day. He carries belongings, injuries and feelings
along your path, so the dog is a friend after the butcher and bites before him. There are 87 scenes
and 14 endings, and every line, down to the lettering, is drawn on a 2D canvas.

It's written in Stet, whose pages are experimental. It has only been tried in Chromium.

    stet run --watch                    # serves it at http://127.0.0.1:8080
    stet prove --thorough
    stet test --thorough --scripts      # needs Node 22.15 or later, and Chromium
    stet release                        # writes the site to site/dist

## How to play

- **Draw** by dragging or tapping from any panel to its neighbors. Drag back or press an earlier
  panel to go back. With a keyboard, Tab to the page, pick a start with the arrow keys and Enter,
  and then draw with the arrows. Backspace steps back, and Ctrl+Z is Undo. A reload keeps the
  issue and path that were showing, even after Back or Forward, and a new tab starts from the path
  that was drawn on last. Changing the issue or pressing "Draw a new path" clears the path, and Undo
  brings it back.
- **Pinch** the panels to zoom, which leaves the path, Undo and the shelf alone. So a finger presses
  its panel only as it lifts or leaves it, and not at all if a second finger lands first, anywhere
  on the page, or the touch is interrupted. A second finger that lands later ends the drag, and what
  was drawn stays.
- **Pip faces the way that the path is going.** On the page and in a phone's close-up, a panel is
  *flopped*, or drawn as its mirror image, if the last sideways step up to it went left. So the
  first panel never is. The caption stays put. Sounds and the $ on the loot move across, and still
  read from left to right. Nothing is flopped in a strip, on the shelf or in the scrapbook.
- **Hunt** an ending by pressing it in the margin, which gives a clue. Endings fade as your path
  rules them out, and Hint shows the next step. If a story fits two endings, it gets the one that's
  listed first.
- **Keep** the strip. Every finished page goes on the shelf below, in this browser, where it can be
  read, saved as a picture or shared as a link. An ending has a tick while the shelf has a strip of
  it from that issue. A strip that a friend sends earns no tick. If the browser has no room, the
  strip waits on that tab's shelf with a warning, even through a reload. It's saved by the next
  reload or change to the shelf that there's room for. A waiting strip may be lost if the tab is
  closed, or if the browser won't keep even the path, since the two share the tab's own storage. A
  browser that's killed can lose the strips of its last minute, and two tabs that save in the same
  instant can lose one.
- **Collect** the scenes. One is collected while the shelf has a strip, from any issue, in which it
  plays. As you draw, a panel whose scene isn't collected is marked as new, and a strip that you've
  just finished says how many it added. The scrapbook has each event's scenes in the order in which
  they win, with a clue for each. A collected one is pictured as in the oldest strip that has it,
  and leads to that strip. A strip that's removed and put back counts as the newest, as it does on
  the shelf.
- **Hunt a scene** from the scrapbook, one at a time, with or without an ending. The page marks its
  panel, and the counts and Hint are for one strip that has all that's hunted. Endings fade just as
  they would with no scene hunted. If no complete path of the open issue plays a scene, the
  scrapbook offers the lowest-numbered issue that has it. A hunt is off while the open issue lacks
  its scene or ending, and a reload ends it.
- **Close** a strip, the scrapbook or a message in any way, and the second half of a double click or
  tap presses nothing behind it. That's a press within half a second, and within 16 pixels for a
  mouse or 40 for a finger.
- **Go round again.** Reverse reads the same path backward, and each of the 999 issues shuffles the
  same events. Not every issue has all 14 endings.

## The rules that it keeps

The proofs are about the answers that site/src/rules works out. Two gaps apply to all of them:

- **What the page does with those answers is only tested.** That covers which panel a pointer or a
  key picks, what's being hunted, and all that's drawn, worded, faded or marked. Page tests read it
  back, pixels included, and one of them plays the page beside a plain model.
- **Whether Pip meets a condition is only tested.** Each scene and ending has conditions, such as
  "has the sausage" or "feels glum", and *fits* if he meets them. The proofs take that answer on
  trust from `Cue.fits`.

**A finished path visits every panel exactly once, through shared edges.** It's proved that no path
can repeat a panel or take any other step, whether it's drawn, reversed, loaded or taken from a
link. It's also proved that every legal step is accepted, that a path is finished just when it has
all sixteen panels, and that pressing an earlier panel or dragging back keeps the panels before it.

**A panel's contents depend only on the panels before it.** It's proved that two paths which are the
same up to a panel give it the same scene, with Pip in the same state and facing the same way, and
that he comes to each panel just as he left the one before. That the picture and the caption use
nothing else isn't proved. But subject.tests and package.stet refuse a drawing that reads the page's
state, such as the rest of the path, or uses chance, the clock or storage.

**Pip never walks into a panel backward.** It's proved that he's to face left just when the path
has stepped left and hasn't stepped right since. That the page flops those panels, and that a strip
flops none, is only tested.

**Every word reads the right way round, and flopping changes nothing that happens.** This is only
tested: each of the 87 scenes is flopped, and compared mark by mark with the original. The story,
the endings, the counts and the hints are never told which way he faces. Anything that's to be read
has to be drawn as `:lettering`, as `letters` does, or it's mirrored. Musical notes are mirrored.

**Pip carries at most one of each thing.** If he finds a second coin and spends one, he has none.
It's proved of every panel of every story.

**The first that fits wins.** It's proved that a panel plays the first of its event's scenes that
fits Pip, that a finished story gets the first ending that fits him after its last panel, and that
the margin's list is in that same order.

**Every advertised ending comes from a complete path that the program has already tried.** When an
issue opens, the program plays all 552 complete paths. It's proved that this search misses none,
that the margin's list has just the endings that they reach, and that an ending is out of reach just
when no way of finishing your path gets there.

**Following Hint always ends in a strip that has all that's hunted.** It's proved that there's a
hint just when the issue has such a strip, and that a hinted step is legal and keeps one within
reach. It's also proved that you're told to go back only when you have to, and no further than you
have to, and that you're told you've arrived only when you have.

**You're warned of a dead end just when the path can't be finished.** That's proved, and so is the
panel that you're told to go back to: it's the last that can stay.

**A hunt's open ways are just the complete paths that begin with yours and have all that's hunted.**
That's proved. It's also proved that a scene is in an issue just when some complete path plays it,
and that an issue which is offered for a scene is the lowest-numbered that has it. That every scene
has an issue to offer, and that no way is counted twice, is only tested.

**The scrapbook has exactly the scenes that play in the strips on the shelf.** That's proved, and
so is that each is a panel of the oldest strip that has it. Reading the shelf from storage, putting
its strips in order of age, the counts, the marks on new panels, and that a missing scene gives
nothing away, are only tested.

**A scene's clue says exactly how Pip must arrive.** The clue itself is only tested, both what it
asks for and how it's worded: each is read back, and tried on every state of Pip that matters to its
event. What's proved is the list that it's made from: a scene plays just when it fits Pip and none
of its event's earlier scenes does.

**A strip that's been kept or shared may be redrawn, but never retold.** This is only tested. A
strip is saved as just its issue and its path, and is told afresh each time. So
rules/published.tests pins the arrangement of all 999 issues, every row of the script and of the
endings with its words, and some 12,000 whole stories. Every possible path is tested to read back
from its code. The drawings aren't pinned.

**A reload keeps the path that was showing and the strips that were on the shelf,** within the
limits under "Keep". This is only tested, along random trips through a tab's history, and with
storage full.

**Closing something or zooming never draws, cuts or finishes a path.** This is only tested, with a
double press on each way of closing, and with pinches from every panel. The fingers are simulated.

**Every picture comes back as it was when the browser's graphics restart.** This is only tested, by
a script that restarts Chromium's and compares every canvas.

These are only tested, too:

- The script tells the intended stories, every scene can be seen, and every caption fits.
- Every issue has at least eight endings, and the first has them all.
- In the first twenty issues, an ending only comes of following its clue, and each way of following
  a clue earns what the ending calls for more often than not. rules/ending_clues.tests says by hand what
  each clue's words mean.
- The reason that's given for a panel, the counts of ways, Undo, the focus, the shelf and its ticks,
  two tabs at once, links, saved pictures, and the layout from a phone either way up to a laptop.
- Whatever is hunted is in sight with the panels, and Pip's card fits a window of 1366 by 768.

Nothing checks that a drawing looks like what its caption says.

## The code

| In site/src | |
|-|-|
| rules/ | Paths, which way Pip faces, the script, endings, the margin, and the scrapbook's clippings and clues, with their claims. It has no vars or views. The code calls a path a `Trail`, and a complete one a *tour*. |
| rules/golden/ | The script and the endings as they were published, for rules/published.tests. |
| art/ | Drawings, as plain values. art/scenes has a file for each event. |
| painter, picture, subject | Put a drawing on a canvas. |
| desk, album | The path that's being drawn, and the strips that are kept. |
| double_press | Keeps the second half of a double click from what the first uncovered. |
| app, board, sidebar, hunt, reader, scrapbook, shelf | The views. |

The scripts in test/ drive the built page in Chromium, for what a page test can't do or see.

The page uses Stet's look, icons, dialog, toasts, shortcuts and extra/undo. It leaves out
widgets/tooltips for the clues, which have to stay in view while you draw, and to work by touch. The
scrapbook leaves out widgets/tabs, which would show one event at a time and not all sixteen, and
extra/data_table, since its rows are pictures in a fixed order, with nothing to sort or filter. The
panels leave out extra/zoomable, since a drag on them has to draw, and a pinch zooms the whole page.
