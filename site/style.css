@import "stet/look";

@palette { color: #d02f2f; gray: warm }

:root {
  --ink: #241c2e;
  --paper: #fdf6e3;
  --red: #d02f2f;
  --yellow: #ffd23f;
  --pencil: #4d7fb3;
  --new: #17803a;
  --hunted: #7440bd;
  --line: 2.5px solid var(--ink);
  --drop: 4px 4px 0 var(--ink);
  --radius: 6px;
  --font-sans: "Comic Neue", "Chalkboard SE", "Comic Sans MS", system-ui, sans-serif;
  --font-heading: var(--font-sans);
}

main {
  display: grid;
  gap: 28px;
  place-content: start center;
  min-height: 100dvh;
  padding: 14px 18px 40px;
  background: radial-gradient(#1b6c78 22%, transparent 26%) 0 0 / 9px 9px, #175f6b;
}

h1 { margin: 0 }
h2, h3 { font-weight: 800; font-style: italic; text-transform: uppercase; letter-spacing: 0.02em }
.picture { display: block; width: 100% }

button:not(.plain) {
  padding-inline: 8px;
  border: 2px solid var(--ink);
  background: var(--paper);
  color: var(--ink);
  font-weight: 700;
  white-space: nowrap;
  box-shadow: 2px 2px 0 var(--ink);
}

button:not(.plain, :disabled):hover { background: white }
button:not(.plain, :disabled):active { translate: 2px 2px; box-shadow: none }
button.primary:not(.plain) { background: var(--yellow) }
button:not(.plain):focus-visible { outline: 3px solid var(--yellow); outline-offset: 2px }

/* The page is as large as it can be with all sixteen panels in the window. */
.desk {
  --clue-height: 40px;
  --margin-width: clamp(186px, 23dvh, 260px);
  --room: calc(100vw - var(--margin-width) - 92px);
  --board-width: min(max(100dvh - 56px - var(--clue-height), 480px) * 254 / 214, var(--room) - 228px);
  --side-width: min(var(--room) - var(--board-width), 290px);
  display: grid;
  grid-template-columns: var(--side-width) auto;
  gap: 16px;
  align-items: start;
}

.desk:has(.for-scene) { --clue-height: 66px }

.beside { display: flex; flex-direction: column; gap: 12px; min-height: min(100dvh - 30px, 860px) }
.beside h1 { width: min(100%, 25dvh); margin-inline: auto }
.pickers { display: flex; flex-wrap: wrap; gap: 6px 10px; justify-content: center }

.sheet {
  display: grid;
  grid-template-columns: var(--board-width) var(--margin-width);
  align-items: start;
  gap: 6px;
  padding: 8px;
  border: var(--line);
  background: var(--paper);
  color: var(--ink);
  box-shadow: var(--drop);
}

/* With no room at the side, the margin goes along the bottom of the page. */
@media (width < 1180px) {
  .desk { --margin-width: 0px }
  .desk:has(.for-scene) { --clue-height: 84px }
  .sheet { grid-template-columns: var(--board-width) }
}

@media (width < 1000px) {
  main { grid-template-columns: minmax(0, 820px); padding: 8px 8px 32px }
  .desk { --spare-height: 56px; display: flex; flex-direction: column; gap: 12px; align-items: stretch }
  .beside, .sheet { display: contents }
  .beside header { order: -3; display: flex; align-items: center; justify-content: space-between }
  .beside h1 { flex: 0 1 160px; margin: 0 }
  .pickers { flex-direction: column }

  /* A finger on the panels draws, so they never take up the whole window. */
  .sheet .board {
    order: -2;
    width: min(100%, (100svh - var(--spare-height)) * 254 / 214);
    margin-inline: auto;
    background: var(--paper);
    box-shadow: 0 0 0 3px var(--paper);
  }

  /* What's hunted comes next to the panels, and stays in sight on the way down to the endings. */
  .sheet .clue { order: 1 }
  .sheet .clue.hunting { position: sticky; top: 0; z-index: 2; order: -1 }
}

@media (width < 1000px) and (aspect-ratio < 4 / 3) {
  .desk:has(.hunting) { --spare-height: min(190px, 40svh) }
}

/* A phone on its side has room for it beside the panels, and none below. */
@media (width < 1000px) and (aspect-ratio >= 4 / 3) {
  .desk:has(.hunting) {
    display: grid;
    grid-template: repeat(5, auto) / min(100% - 250px, (100svh - 56px) * 254 / 214) minmax(0, 1fr);
  }

  .desk:has(.hunting) :is(header, .tools, .pip, .margin) { grid-column: 1 / -1 }
  .desk:has(.hunting) .board { grid-area: 2 / 1 }
  .desk:has(.hunting) .tools { grid-row: 3 }
  .desk:has(.hunting) .pip { grid-row: 4 }
  .desk:has(.hunting) .margin { grid-row: 5 }
  .sheet .clue.hunting { grid-area: 2 / 2 / -1; align-self: start; flex-wrap: wrap }
}
