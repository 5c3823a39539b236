# Reviews

## 2027-01-09, of c4bde17

I drove the released build in headless Chromium, by mouse, touch and keys. Paths are written as in a
link, and are in issue 1.

**Tried, with nothing wrong.** 780 random moves in six issues matched a separate model in their
captions, endings, counts, hints, ticks and new marks. I looked at all 87 scenes flopped, the
phone's close-up and a saved picture, and no word was reversed. I also tried odd and broken links,
Reverse during the inking, a drag that ends off the panels, removing strips and putting them back,
storage that's full or blocked, and a shelf of 50,000 strips, which loads in under two seconds.

### Bugs, worst first

**1. After the browser's Back button, a reload loses the path that's on the page.**

- Input: draw 37bfedc840. In the same tab, go to a friend's link, `?strip=5-73210456a98cdefb`, and
  press "Draw a new path". Press Back, which shows issue 1 with your ten panels again. Reload.
- Right answer: issue 1 with those ten panels, as it was just before the reload. README.md says that
  each tab keeps its unfinished path through a reload.
- What it did: it showed issue 5 with no path, and Undo was disabled. There was no warning.

**2. A double click that closes the scrapbook or a strip also presses the panel behind it.**

- Input: in a window of 1920 by 1080, draw 37bfedc840, open the scrapbook, and double-click its ✕.
- Right answer: the scrapbook closes and the path stays. Nobody pressed a panel, and a double click
  on a scene's Hunt button already leaves the path alone.
- What it did: it cut the path from ten panels to one, 3. Undo brings it back.
- A strip's ✕ does the same. At 1920 by 1080 it cut that path to 37, and the just-finished
  401237bfedc89a65 to 40123. A double tap on a tablet, at 820 by 1180, cut 37bfedc840 to 37b.
- Both ✕s do it at 1024 by 768 and 1100 by 800 too. Neither did at 1366 by 768 or 390 by 844.
- A double click on "Draw a new path" starts the new path on the panel behind it: 5, at 1366 by 768.

### For the owner to decide

Each of these loses a finished strip. README.md names the first two, and part of the third.

- **Is a minute's loss acceptable if the browser is killed?** I killed it two seconds after
  finishing a page, when it said "This strip is on your shelf." After a restart the shelf was empty.
- **May two tabs that finish in the same instant lose a strip?** When I forced that, one was lost in
  all ten tries. A person could hardly do it.
- **Should a strip that found no room survive a reload?** With storage full, finish
  401237bfedc89a65, and the page warns you. Make room and reload. The finished page is still there,
  but it isn't on the shelf, the warning is gone, and the next change to the shelf doesn't save it.
  README.md says that it's saved with the next change that there's room for, which holds only until
  a reload.

## 2027-01-09, a second review, of ee49335

The code is the same as in the review above, so its bugs and questions still stand. I drove the
released build in headless Chromium, and looked where that review didn't.

**Tried, with nothing wrong.**

- Double clicks and taps on Remove, "Put it back", "Call off the scene", Hint, the endings, the last
  panel and the buttons that open a dialog. Enter held down on Remove, and seven removals in a row.
- A finger or a button that's still down when the strip comes up, and a right click during a drag.
- A whole page by keys, Ctrl+Z in and out of dialogs, and Escape from a strip over the scrapbook.
- Back to a page whose shelf another tab had changed, a refused clipboard, and a site in a subfolder.
- Hint, followed to each of issue 1's 14 endings. I looked at each title card and last picture.
- rules/clues.tests on all 999 issues, in place of its twenty. It passes.
- Fifteen window sizes from 320 to 2560 wide, none of which scrolls sideways, and dark mode and high
  contrast.

### Bug

**Once the browser's graphics restart, every picture is blank until a reload.** A browser empties
its canvases when that happens, as after a driver's reset, and then tells the page to draw again.

- Input: with one strip on the shelf, draw 37bfedc840 at 1366 by 768. Then restart the graphics
  process. I forced that with DevTools' `Browser.crashGpuProcess`. The canvases have to be on the
  GPU, so I started Chromium with `--use-gl=angle --use-angle=swiftshader
  --enable-unsafe-swiftshader --ignore-gpu-blocklist --enable-gpu-rasterization`.
- Right answer: the same page as before. Chromium gave the canvases back and sent `contextrestored`,
  and SPEC.md has each panel show its event, and the endings pictured in the margin.
- What it did: 30 seconds later, all 16 panels, all 14 endings, the title, Pip's portrait and the
  strip on the shelf were blank, with no message. A panel marked as new was a solid green box, with
  no caption. Play goes on, and a picture comes back only when it changes. So after "Start over",
  six panels and all the endings were still blank. A reload mends it, and keeps the path and the
  shelf.

### For the owner to decide

- **Should a pinch on the panels zoom, or at least leave the path alone?** On a phone they're too
  small to read, and the close-up shows only the latest. At 390 by 844, draw 37bfedc840 and spread
  two fingers from the rain and the constable. Nothing zooms, and the first finger counts as a
  press, which cuts the path to 37b. Undo brings it back.
- **Should the page say when it can't read the shelf?** I cut the stored `strips` short by hand. The
  shelf then looked like a newcomer's, with no warning, and the next strip started a new one. The
  old text is kept in storage as `strips.unread`, but the page never offers it. I found no way for
  a player to cause this.
