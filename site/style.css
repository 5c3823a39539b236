@import "stet/look";

@palette { color: #d02f2f; gray: warm }

:root {
  --ink: #241c2e;
  --paper: #fdf6e3;
  --red: #d02f2f;
  --yellow: #ffd23f;
  --pencil: #4d7fb3;
  --new: #17803a;
  --hunted: #7440bd;
  --line: 2.5px solid var(--ink);
  --drop: 4px 4px 0 var(--ink);
  --radius: 6px;
  --font-sans: "Comic Neue", "Chalkboard SE", "Comic Sans MS", system-ui, sans-serif;
  --font-heading: var(--font-sans);
}

main {
  display: grid;
  gap: 28px;
  place-content: start center;
  min-height: 100dvh;
  padding: 14px 18px 40px;
  background: radial-gradient(#1b6c78 22%, transparent 26%) 0 0 / 9px 9px, #175f6b;
}

h1 { margin: 0 }
h2, h3 { font-weight: 800; font-style: italic; text-transform: uppercase; letter-spacing: 0.02em }
.picture { display: block; width: 100% }

button:not(.plain) {
  padding-inline: 8px;
  border: 2px solid var(--ink);
  background: var(--paper);
  color: var(--ink);
  font-weight: 700;
  white-space: nowrap;
  box-shadow: 2px 2px 0 var(--ink);
}

button:not(.plain, :disabled):hover { background: white }
button:not(.plain, :disabled):active { translate: 2px 2px; box-shadow: none }
button.primary:not(.plain) { background: var(--yellow) }
button:not(.plain):focus-visible { outline: 3px solid var(--yellow); outline-offset: 2px }

/* The page is as large as it can be with all sixteen panels in the window. */
.desk {
  --side-width: 228px;
  --margin-width: clamp(186px, 23dvh, 260px);
  --board-width: min(
    max(100dvh - 96px, 520px) * 254 / 214,
    100vw - var(--side-width) - var(--margin-width) - 92px
  );
  display: grid;
  grid-template-columns: var(--side-width) auto;
  gap: 16px;
  align-items: start;
}

.beside { display: grid; gap: 14px }
.pickers { display: grid; gap: 8px }

.sheet {
  display: grid;
  grid-template-columns: var(--board-width) var(--margin-width);
  align-items: start;
  gap: 6px;
  padding: 8px;
  border: var(--line);
  background: var(--paper);
  color: var(--ink);
  box-shadow: var(--drop);
}

/* With no room at the side, the margin goes along the bottom of the page. */
@media (width < 1180px) {
  .desk { --margin-width: 0px }
  .sheet { grid-template-columns: var(--board-width) }
}

@media (width < 1000px) {
  main { grid-template-columns: minmax(0, 820px); padding: 8px 8px 32px }
  .desk { grid-template-columns: minmax(0, 1fr); gap: 12px }
  .beside, .sheet { display: contents }
  .beside header { order: -2; display: flex; align-items: center; justify-content: space-between }
  .beside h1 { width: 160px }

  /* A finger on the panels draws, so they never take up the whole window. */
  .sheet .board {
    order: -1;
    width: min(100%, (100svh - 56px) * 254 / 214);
    margin-inline: auto;
    background: var(--paper);
    box-shadow: 0 0 0 3px var(--paper);
  }
}
