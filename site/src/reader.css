.reader {
  width: min(1240px, 100vw - 16px);
  max-width: none;
  max-height: calc(100dvh - 16px);
  padding: 16px;
  border: var(--line);
  border-radius: 0;
  background: var(--paper);
  color: var(--ink);
}

.heading { position: relative; display: flex; flex-wrap: wrap; gap: 12px 24px; align-items: center; justify-content: center }
.ending { width: 250px; margin: 4px; rotate: -2deg; background: var(--ink); box-shadow: var(--drop) }
.words { display: grid; gap: 8px }
.standing { margin: 0; font-weight: 700 }
.added { width: fit-content; margin: 0; padding: 0 8px; background: var(--new); color: white; font-weight: 700 }
h2 { margin: 0; color: var(--red); font-size: clamp(1.9rem, 5vw, 3.4rem); line-height: 1.05 }
.actions { display: flex; flex-wrap: wrap; gap: 8px; margin-top: 6px }
.close { position: absolute; top: 0; right: 0 }

.frames { display: grid; grid-template-columns: repeat(6, 1fr); gap: 8px; margin: 16px 0 0; padding: 0; list-style: none }
.frames li { position: relative; margin: 0 }

@media (width < 1000px) {
  .frames { grid-template-columns: repeat(3, 1fr) }
}

@media (width < 600px) {
  .reader { padding: 10px }
  .ending { width: 220px }
  .words { text-align: center }
  .added { margin-inline: auto }
  .actions { justify-content: center }
  .frames { grid-template-columns: repeat(2, 1fr); gap: 5px }
}
