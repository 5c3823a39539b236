# Read It Any Way Round

A comic page with no reading order. Draw one path through its sixteen panels, and each is inked to
show what its event means at that point in Pip's day. He carries belongings, injuries and feelings
along your path, so the dog is a friend after the butcher and bites before him. There are 87 scenes
and 14 endings, and every line, down to the lettering, is drawn on a 2D canvas.

It's written in Stet, whose pages are experimental. It has only been tried in Chromium.

    stet run --watch                    # serves it at http://127.0.0.1:8080
    stet prove --thorough
    stet test --thorough --scripts      # needs Node 22.15 or later, and Chromium
    stet release                        # writes the site to site/dist

## A question for the owner

**Should Pip face the arrow that leaves a panel, and not the one that brought him?** They differ
only where the path sets off or turns. In 37bfed he still faces right in the bottom corner, with
his back to the arrow that leaves it. Turning him there would make a panel depend on the one after
it, which the spec forbids, so he faces the way that he came.

## How to play

- **Draw** by dragging or tapping from any panel to its neighbors. Drag back or press an earlier
  panel to go back. With a keyboard, Tab to the page, pick a start with the arrow keys and Enter,
  and then draw with the arrows. Backspace steps back, and Ctrl+Z is Undo. Each tab keeps one
  unfinished path through a reload, and a new tab starts from the one that was drawn on last.
  Changing the issue or pressing "Draw a new path" clears it, and Undo brings it back.
- **Pip faces the way that the path is going.** On the page and in a phone's close-up, a panel is
  *flopped*, or drawn as its mirror image, if the last sideways step up to it went left. So the
  first panel never is. The caption stays put. Sounds and the $ on the loot move across, and still
  read from left to right. Nothing is flopped in a strip, on the shelf or in the scrapbook.
- **Hunt** an ending by pressing it in the margin, which gives a clue. Endings fade as your path
  rules them out, and Hint shows the next step. If a story fits two endings, it gets the one that's
  listed first.
- **Keep** the strip. Every finished page goes on the shelf below, in this browser, where it can be
  read, saved as a picture or shared as a link. An ending has a tick while the shelf has a strip of
  it from that issue. A strip that a friend sends earns no tick. If the browser has no room, the
  page says so, and saves the strip with the next change to the shelf that it has room for. A
  browser that's killed can lose the strips of its last minute, and two tabs that save in the same
  instant can lose one.
- **Collect** the scenes. One is collected while the shelf has a strip, from any issue, in which it
  plays. As you draw, a panel whose scene isn't collected is marked as new, and a strip that you've
  just finished says how many it added. The scrapbook has each event's scenes in the order in which
  they win, with a clue for each. A collected one is pictured as in the oldest strip that has it,
  and leads to that strip. A strip that's removed and put back counts as the newest, as it does on
  the shelf.
- **Hunt a scene** from the scrapbook, one at a time, with or without an ending. The page marks its
  panel, and the counts and Hint are for one strip that has all that's hunted. Endings fade just as
  they would with no scene hunted. If no complete path of the open issue plays a scene, the
  scrapbook offers the lowest-numbered issue that has it. A hunt is off while the open issue lacks
  its scene or ending, and a reload ends it.
- **Go round again.** Reverse reads the same path backward, and each of the 999 issues shuffles the
  same events. Not every issue has all 14 endings.

## The rules that it keeps

The proofs are about site/src/rules. None says what a view shows, so page tests read that back, and
one of them plays the page beside a plain model.

**A finished path visits every panel exactly once, through shared edges.** It's proved that no path
can repeat a panel or take any other step, whether it's drawn, reversed, loaded or taken from a
link. It's also proved that every legal step is accepted, that a path counts as finished just when
it has all sixteen panels, and what pressing a panel or dragging onto one does to the path. Which
panel the pointer or a key picks is only tested.

**A panel's contents depend only on the panels before it.** It's proved that two paths which are the
same up to a panel give it the same scene, with Pip in the same state and facing the same way, and
that he comes to each panel just as he left the one before. The picture and the caption are made
from those alone. That's not a proof, but subject.tests doesn't compile if a drawing reads any of
the page's state, such as the rest of the path, and package.stet refuses one that uses chance, the
clock or storage. The painter has the browser's whole API, so that it puts the right picture on the
right canvas is only tested, by reading pixels.

**Pip never walks into a panel backward.** It's proved that he's to face left just when the path
has stepped left and hasn't stepped right since. Drawing him that way on the page, and never in a
strip, is only tested.

**Every word reads the right way round, and flopping changes nothing that happens.** This is only
tested: each of the 87 scenes is flopped, and compared mark by mark with the original. The story,
the endings, the counts and the hints are never told which way he faces. Anything that's to be read
has to be drawn as `:lettering`, as `letters` does, or it's mirrored. Musical notes are mirrored.

**Pip carries at most one of each thing.** If he finds a second coin and spends one, he has none.
It's proved of every panel of every story.

**The first that fits wins.** It's proved that a panel plays the first of its event's scenes that
fits Pip, that a finished story gets the first ending that fits him after its last panel, and that
the margin's list is in that same order. Whether a cue fits is decided by `Cue.fits`, which those
claims rely on, and which is only tested.

**Every advertised ending comes from a complete path that the program has already tried.** When an
issue opens, the program plays all 552 complete paths. It's proved that this search misses none,
that the margin's list has just the endings that they reach, and that an ending is out of reach just
when no way of finishing your path gets there. Showing that list, and fading it, is only tested.

**Hints and warnings are right.** It's proved that there's a hint just when one complete path has all
that's hunted, that a hinted step is legal and leaves that within reach, that you're told to go back
only when you have to and no further than you have to, and that you're told you've arrived only with
such a strip. So following Hint always ends in one. It's also proved that a dead end is found just
when the path can't be finished, along with the last panel that can stay. Putting those into words,
and marking the panel, is only tested.

**A scene, alone or with an ending, is within reach just when a path that has been tried gets it.**
It's proved that the ways still open are just the complete paths that begin with yours and have all
that's hunted, that a scene is in an issue just when some complete path plays it, and that an issue
which is offered is the lowest-numbered that has it. That every scene has an issue to offer, and
that no way is counted twice, is only tested.

**The scrapbook has exactly the scenes that play in the strips on the shelf.** That's proved, and
so is that each is a panel of the oldest strip that has it. Reading the shelf from storage, the
counts, the marks on new panels, and that a missing scene gives nothing away, are only tested.

**A scene's clue says exactly how Pip must arrive.** It's proved that a scene plays just when its
own cue fits and none of those that its clue rules out does. The wording is only tested, by reading
each clue back and trying it on every state of Pip that matters to its event.

**A strip that's been kept or shared may be redrawn, but never retold.** This is only tested. A
strip is saved as just its issue and its path, and is told afresh each time. So
rules/published.tests pins the arrangement of all 999 issues, every row of the script and of the
endings with its words, and some 12,000 whole stories. Every possible path is tested to read back
from its code. The drawings aren't pinned.

These are only tested, too:

- The script tells the intended stories, every scene can be seen, and every caption fits.
- Every issue has at least eight endings, and the first has them all.
- In the first twenty issues, an ending only comes of following its clue, and each way of following
  a clue earns what the ending calls for more often than not. rules/clues.tests says by hand what
  each clue's words mean.
- The reason that's given for a panel, the counts of ways, Undo, the focus, the shelf and its ticks,
  two tabs at once, links, saved pictures, and the layout from a phone either way up to a laptop.
- Whatever is hunted is in sight with the panels, and Pip's card fits a window of 1366 by 768.

Nothing checks that a drawing looks like what its caption says.

## The code

| In site/src | |
|-|-|
| rules/ | Paths, which way Pip faces, the script, endings, the margin, and the scrapbook's clippings and clues, with their claims. It has no vars or views. The code calls a path a `Trail`, and a complete one a *tour*. |
| rules/golden/ | The script and the endings as they were published, for rules/published.tests. |
| art/ | Drawings, as plain values. art/scenes has a file for each event. |
| painter, picture, subject | Put a drawing on a canvas. |
| desk, album | The path that's being drawn, and the strips that are kept. |
| app, board, sidebar, hunt, reader, scrapbook, shelf | The views. |

The page uses Stet's look, icons, dialog, toasts, shortcuts and extra/undo. It leaves out
widgets/tooltips for the clues, which have to stay in view while you draw, and to work by touch. The
scrapbook leaves out widgets/tabs, which would show one event at a time and not all sixteen, and
extra/data_table, since its rows are pictures in a fixed order, with nothing to sort or filter.
