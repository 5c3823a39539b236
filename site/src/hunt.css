.margin { display: grid; grid-template-rows: auto 1fr; align-self: stretch; gap: 4px; padding: 4px 2px 0 10px; border-left: 2px dotted var(--pencil) }
h2 { display: flex; justify-content: space-between; align-items: baseline; margin: 0; font-size: 0.95rem }
ul { display: grid; grid-template-columns: 1fr 1fr; align-content: space-around; gap: 4px 7px; margin: 0; padding: 0; list-style: none }
li { margin: 0; min-width: 0 }

.advert { position: relative; display: block; width: 100%; background: none; text-align: center; cursor: pointer }
.advert :global(canvas) { border: 2px solid var(--ink); transition: filter 300ms, opacity 300ms, rotate 150ms }
.advert:hover :global(canvas) { rotate: -2deg }
.advert[aria-pressed=true] { border-radius: 2px; background: var(--yellow); box-shadow: 0 0 0 3px var(--yellow) }
.title { display: block; font-size: 0.66rem; font-weight: 700; line-height: 1.5; letter-spacing: -0.04em }
.out-of-reach :global(canvas) { filter: grayscale(1); opacity: 0.3 }
.out-of-reach .title { color: #6b6575; text-decoration: line-through }

.tick {
  position: absolute;
  top: -4px;
  right: -4px;
  display: grid;
  place-content: center;
  width: 22px;
  height: 22px;
  border: 2px solid var(--ink);
  border-radius: 50%;
  background: #8fd16a;
}

.tick :global(svg) { stroke-width: 4 }

.clue {
  display: flex;
  gap: 10px;
  align-items: center;
  justify-content: center;
  min-height: var(--clue-height);
  margin: 0;
  padding: 0 10px;
  border: 2px solid var(--ink);
  background: #fff0b8;
  color: var(--ink);
  font-size: 0.85rem;
  line-height: 1.25;
  text-align: center;
  outline: none;
}

.clue p { margin: 0 }
.clue button:not(.plain) { flex: none; width: 6.8em; padding: 4px; font-size: 0.8rem; line-height: 1.15; white-space: normal }
.clue:has(.for-scene) { padding-block: 2px; font-size: 0.8rem }
.for-scene, .for-scene ~ em { display: block }
.for-scene ~ em { font-weight: 700 }
.for-scene b { color: var(--hunted) }

@media (width >= 1180px) {
  .clue { grid-area: 2 / 1 / auto / -1 }

  /* In a short window the endings mustn't push the clue out of sight. */
  .advert :global(canvas) { max-width: 10.8dvh; margin-inline: auto }
}

@media (width < 1180px) {
  .margin { padding: 0 6px; border: none }
  ul { grid-template-columns: repeat(auto-fill, minmax(80px, 1fr)) }
}

@media (width < 1000px) {
  .margin { padding: 10px; border: var(--line); background: var(--paper); color: var(--ink) }
  .clue, .clue:has(.for-scene) { padding: 8px }
}
