/* These sizes match art/thread.stet: a panel is 240 by 200, with 7 of gutter on every side. */
.board {
  position: relative;
  display: grid;
  grid-template: repeat(4, 1fr) / repeat(4, 1fr);
  aspect-ratio: 254 / 214;
  container-type: inline-size;
  touch-action: pinch-zoom;
  user-select: none;
  -webkit-user-select: none;
}

.square {
  position: relative;
  width: 100%;
  height: 100%;
  min-height: 0;
  background: none;
  outline: none;
  cursor: pointer;
  -webkit-tap-highlight-color: transparent;
}

.square :global(canvas) {
  position: absolute;
  inset: calc(100% * 7 / 214) calc(100% * 7 / 254);
  width: calc(100% * 240 / 254);
  height: calc(100% * 200 / 214);
  transition: box-shadow 150ms;
}

.square:hover :global(canvas) { box-shadow: 0 0 0 2px var(--pencil) }
.square.open :global(canvas) { outline: 3px dashed var(--red) }
.square.latest :global(canvas) { box-shadow: 0 0 0 4px var(--red) }
.square:focus-visible :global(canvas) { outline: 3px solid var(--ink); outline-offset: 3px }

/* A tab and a frame. Both keep to the gutter, so they cover none of the picture. */
.new {
  position: absolute;
  top: calc(100% * -6.5 / 214);
  right: calc(100% * 7 / 254);
  height: calc(100% * 13 / 214);
  padding: 0 1em;
  border-radius: 0.4em 0.4em 0 0;
  background: var(--new);
  color: white;
  font-size: calc(100cqw * 13 / 1016);
  font-weight: 800;
  line-height: 1;
  letter-spacing: 0.1em;
  text-transform: uppercase;
}

.square:not(.hunted):has(.new)::before { content: ""; position: absolute; inset: calc(100cqw * 3 / 1016); background: var(--new) }

.square.hunted::before { content: ""; position: absolute; inset: 0; background: var(--hunted) }

.target {
  position: absolute;
  top: 24%;
  right: -2%;
  z-index: 1;
  display: grid;
  width: max(17%, 22px);
  padding: 2px;
  border: 2px solid white;
  border-radius: 50%;
  background: var(--hunted);
  color: white;
  pointer-events: none;
}

.target :global(svg) { width: 100%; height: auto; stroke-width: 3 }

.overlay { position: absolute; inset: 0; pointer-events: none }
.pen-line { opacity: 0; transition: opacity 500ms }
.pen-line.showing { opacity: 0.35; transition-duration: 100ms }

.square.hinted :global(canvas) { outline: none; box-shadow: 0 0 0 5px var(--yellow), 0 0 0 7px var(--ink) }

.square.hinted::after {
  content: "Here!";
  position: absolute;
  right: 7%;
  bottom: 9%;
  padding: 0 0.6em;
  border: var(--line);
  background: var(--yellow);
  font-weight: 800;
  rotate: -6deg;
}
