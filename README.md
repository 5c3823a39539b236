# Read It Any Way Round

This is a comic page with no reading order, for people who like comics and puzzles. You draw one
path through its sixteen panels, and each is inked to show what its event means at that point in
Pip's day. He carries belongings, injuries and feelings along your path, so the dog is a friend
after the butcher and bites before him. There are 87 scenes to collect and 14 endings to hunt.

## Finish your first page

The program is a web page written in Stet, whose pages are experimental. It has only been tried in
Chromium. You need Stet, and Node 22.15 or later. Run this command in the project's folder:

    stet run --watch

Open http://127.0.0.1:8080. The first time, it shows issue 1, whose panels are these. The digit
beside each is its place on the page, and isn't shown there.

    0 A dog            1 The pedlar      2 A cat up a tree   3 A gust of wind
    4 The butcher      5 A rose garden   6 Bees              7 A banana peel
    8 A wishing well   9 A kiss          a The constable     b Rain
    c The doctor       d A piano         e A thief           f A dropped key

1. Click the butcher and then the dog. The dog's panel says "One sausage buys a friend for life."
2. Go right to the gust of wind, down to the dropped key, and left to the doctor, clicking each
   panel on the way.
3. Click the wishing well, the kiss, the constable, the bees and the rose garden.

After a moment your story comes up as a strip, and its ending is **Top Billing**.

A link writes a path as its panels' digits, in the order that they're read, so yours is
`401237bfedc89a65`. The issue's number and a hyphen go in front. This link opens the same strip:

    http://127.0.0.1:8080/?strip=1-401237bfedc89a65

## How to play

- **Draw** by dragging or tapping from any panel to its neighbors. Drag back or press an earlier
  panel to go back. With a keyboard, Tab to the page, pick a start with the arrow keys and Enter,
  and then draw with the arrows. Backspace steps back, and Ctrl+Z is Undo.
- **Hunt an ending** by pressing it in the margin, which gives a clue and counts the ways that are
  still open. Endings fade as your path rules them out, and Hint shows the next step.
- **Keep the strip.** Every finished page goes on the shelf below, in this browser, where it can be
  read, saved as a picture or shared as a link.
- **Collect the scenes** in the scrapbook, which has a clue for each. As you draw, a panel whose
  scene isn't collected is marked as new, and a strip that you've just finished says how many it
  added.
- **Hunt a scene** from the scrapbook, one at a time, with or without an ending. The page marks the
  scene's panel.
- **Go round again.** Reverse reads the same path backward, and each of the 999 issues shuffles the
  same events.

## What is proved, and what is only tested

A proof covers every input, and a test covers only those that it tries. Just the lines marked
**Proved** are proved. The proofs are about the answers that site/src/rules works out, so two gaps
apply to all of them:

- **What the page does with those answers is only tested.** That covers which panel a pointer or a
  key picks, what's being hunted, and all that's drawn, worded, counted, faded or marked.
- **Whether Pip meets a condition is only tested.** Each scene and ending has conditions, such as
  "has the sausage" or "feels glum", and *fits* if he meets them. The proofs take that answer on
  trust from `Cue.fits`.

### The three rules of SPEC.md

**1. A finished path visits every panel exactly once, through shared edges.**

- **Proved:** No path can repeat a panel or take any other step, whether it's drawn, reversed,
  loaded or taken from a link. Every legal step is accepted, and a path is finished just when it has
  all sixteen panels. Pressing an earlier panel or dragging back keeps the panels before it.

**2. A panel's contents depend only on the panels before it.**

- **Proved:** Two paths that are the same up to a panel give it the same scene, with Pip in the same
  state and facing the same way. He comes to each panel just as he left the one before.
- **Only tested:** The picture and the caption use nothing else. A drawing that reads the page's
  state, such as the rest of the path, or uses chance, the clock or storage, is refused by
  subject.tests and package.stet.

**3. Every advertised ending comes from a complete path that the program has already tried.** When
an issue opens, the program plays all 552 complete paths.

- **Proved:** This search misses no path, and the margin's list has just the endings that they
  reach. An ending is out of reach just when no way of finishing your path gets there.
- **Only tested:** The first issue has all 14 endings. Some issues have fewer, but each has at least
  eight.

### The story

**The first scene or ending that fits wins.**

- **Proved:** A panel plays the first of its event's scenes that fits Pip. A finished story gets the
  first ending that fits him after its last panel, and the margin's list is in that same order.
- **Only tested:** The scrapbook lists each event's scenes in the order in which they win.

**Pip carries at most one of each thing.** If he finds a second coin and spends one, he has none.

- **Proved:** This holds in every panel of every story.

**Pip faces the way that the path is going,** so he never walks into a panel backward.

- **Proved:** He's to face left just when the path has stepped left and hasn't stepped right since,
  which is never so in the first panel.
- **Only tested:** Such a panel is *flopped*, or drawn as its mirror image, on the page and in a
  phone's close-up. Nothing is flopped in a strip, on the shelf or in the scrapbook.

### Hunting and collecting

**Following Hint always ends in one strip that has all that's hunted.**

- **Proved:** There's a hint just when the issue has such a strip, and a hinted step is legal and
  keeps one within reach. You're told to go back only when you have to, and no further than you have
  to. You're told that you've arrived only when you have.

**You're warned of a dead end just when the path can't be finished.**

- **Proved:** That's so, and the panel that you're told to go back to is the last that can stay.

**A hunt's open ways are just the complete paths that begin with yours and have all that's hunted.**

- **Proved:** No such path is left out, and no other is let in.
- **Only tested:** No way is counted twice.

**If the open issue lacks a scene, the scrapbook offers the lowest-numbered issue that has it.**

- **Proved:** An issue has a scene just when one of its complete paths plays it. The issue that's
  offered has the scene, and no lower one does.
- **Only tested:** Every scene can be seen in some issue, so there's always one to offer.

**The scrapbook has exactly the scenes that play in the strips on the shelf,** from any issue.

- **Proved:** That's so, and each is pictured as a panel of the oldest strip that has it.
- **Only tested:** The shelf is read from storage and put in order of age, where a strip that's
  removed and put back counts as the newest. A collected scene leads to its strip, and a missing one
  gives nothing away.

**A scene's clue says exactly how Pip must arrive.**

- **Proved:** The list that the clue is made from is right. A scene plays just when it fits Pip and
  none of its event's earlier scenes does.
- **Only tested:** The clue asks for the right things, in the right words. Each is read back, and
  tried on every state of Pip that matters to its event.

## The finer rules, which are only tested

### Strips and saving

- **A strip that's been kept or shared may be redrawn, but never retold.** It's saved as just its
  issue and its path, and is told afresh each time. So rules/published.tests pins the arrangement of
  every issue, every row of the script and of the endings with its words, and some 12,000 whole
  stories, but not the drawings. Every possible path is tested to read back from its code.
- **An ending has a tick while the shelf has a strip of it from that issue.** A strip that a friend
  sends earns no tick.
- **A reload keeps the issue, the path and the shelf that were showing,** even after Back or
  Forward. A new tab starts from the path that was drawn on last.
- **If the browser has no room, a strip waits** on that tab's shelf with a warning, even through a
  reload. It's saved by the next reload or change to the shelf that there's room for.
- **A strip can still be lost in three ways.** A waiting strip may be lost if the tab is closed, or
  if the browser won't keep even the path, since the two share the tab's own storage. A browser
  that's killed can lose the strips of its last minute. Two tabs that save in the same instant can
  lose one.

### Hunts and clues

- **A hunt is off while the open issue lacks its scene or ending,** and a reload ends it.
- **Endings fade in the same way whether or not a scene is hunted.**
- **An ending only comes of following its clue,** and each way of following a clue earns what the
  ending calls for more often than not. This is tested in the first twenty issues, and
  rules/ending_clues.tests says by hand what each clue's words mean.

### Presses and fingers

- **Changing the issue or pressing "Draw a new path" clears the path,** and Undo brings it back.
- **Closing something never draws, cuts or finishes a path.** However you close a strip, the
  scrapbook or a message, the second half of a double click or tap presses nothing behind it. That's
  a press within half a second, and within 16 pixels for a mouse or 40 for a finger.
- **A pinch on the panels zooms, and leaves the path, Undo and the shelf alone.** So a finger
  presses its panel only as it lifts or leaves it. It presses nothing if a second finger lands
  first, anywhere on the page, or if the touch is interrupted. A second finger that lands later ends
  the drag, and what was drawn stays. The fingers in the tests are simulated.

### Pictures and layout

- **Every word reads the right way round in a flopped panel.** The caption stays put. Sounds and the
  $ on the loot move across, and still read from left to right, but musical notes are mirrored. Each
  scene is flopped in a test, and compared mark by mark with the original.
- **Flopping changes nothing that happens.** The story, the endings, the counts and the hints are
  never told which way Pip faces.
- **Every picture comes back as it was when the browser's graphics restart.**
- **The page fits windows from a phone, either way up, to a laptop.** Whatever is hunted is in sight
  with the panels, and Pip's card fits a window of 1366 by 768.

The tests also check that the script tells the intended stories, and that every caption fits. They
cover the reason that's given for a panel, Undo, the focus, two tabs at once, links and saved
pictures. Nothing checks that a drawing looks like what its caption says.

## The code

The first two of these commands check the program, and the second needs Chromium. The third writes
the site to site/dist.

    stet prove --thorough
    stet test --thorough --scripts
    stet release

The code calls a path a `Trail`, and a complete one a *tour*. Every line of a picture, down to the
lettering, is drawn on a 2D canvas. Anything that's to be read has to be drawn as `:lettering`, as
`letters` does, or it's mirrored in a flopped panel.

| In site/src | What it does |
|-|-|
| rules/ | These work out paths, stories, endings, the margin, clippings and clues, and have the claims. They have no vars or views. |
| rules/golden/ | This holds the script and the endings as they were published. |
| art/ | These are the drawings, as plain values. art/scenes has a file for each event. |
| painter, picture, subject | These put a drawing on a canvas. |
| desk | This holds the issue, the path, Undo and what's hunted. |
| hand | This draws on the panels by mouse, pen or finger. |
| album | This saves the strips, and retries the changes that are waiting for room. |
| collection | This works out the ticks, the collected scenes, and what a new strip added. |
| dialogs | This decides when a strip or the scrapbook is up. |
| sharing | This reads and copies links, and saves a strip as a picture. |
| double_press | This keeps the second half of a double click from what the first uncovered. |
| app, board, sidebar, hunt, reader, scrapbook, shelf | These are the views. The board also has the keys and the focus, and hunt words the odds and the hints. |

A file's tests are beside it, under the same name. Page tests read the page back, pixels included.
closing.tests, flopping.tests and pinching.tests each follow one rule across the page, and
model.tests plays the page beside a plain model. The tests share their steps in helpers.tests, and
their paths in rules/samples.tests. The scripts in test/ drive the built page in Chromium, for the
zoom, a restart of the graphics and a refused clipboard, which a page test can't do or see.

The page uses Stet's look, icons, dialog, toasts, shortcuts and extra/undo. It leaves out
widgets/tooltips for the clues, which have to stay in view while you draw, and to work by touch. The
scrapbook leaves out widgets/tabs, which would show one event at a time and not all sixteen, and
extra/data_table, since its rows are pictures in a fixed order, with nothing to sort or filter. The
panels leave out extra/zoomable, since a drag on them has to draw, and a pinch zooms the whole page.
