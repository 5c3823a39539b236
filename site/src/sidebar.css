.issues {
  display: flex;
  gap: 4px;
  align-items: center;
  justify-content: center;
  color: white;
  font-weight: 800;
  font-style: italic;
  text-transform: uppercase;
}

.issues span { min-width: 5.2em; text-align: center }
.tools { display: grid; gap: 16px }

/* A speech balloon. It keeps its height, so that the buttons below it stay put. */
.prompt {
  position: relative;
  display: grid;
  place-content: center;
  min-height: 5.4rem;
  margin: 0;
  padding: 6px 14px;
  border: var(--line);
  border-radius: 22px;
  background: white;
  color: var(--ink);
  font-weight: 700;
  line-height: 1.2;
  text-align: center;
}

.prompt::after {
  content: "";
  position: absolute;
  bottom: -9px;
  left: 40px;
  width: 14px;
  height: 14px;
  border-right: var(--line);
  border-bottom: var(--line);
  background: inherit;
  rotate: 45deg;
}

.prompt.trouble { background: #ffd3dc }
.buttons { display: grid; grid-template-columns: 1fr 1fr; gap: 8px }

.pip {
  display: grid;
  gap: 8px;
  padding: 10px 12px 12px;
  border: var(--line);
  background: var(--paper);
  color: var(--ink);
  box-shadow: var(--drop);
}

.portrait { width: min(100%, 21dvh); margin-inline: auto }
.close-up { display: none }
.new { width: fit-content; margin: -1.1rem 0 0; padding: 0 10px; border-radius: 5px 5px 0 0; background: var(--new); color: white; font-size: 0.8rem; font-weight: 800; line-height: 1.1rem; text-transform: uppercase }
.new.collected { visibility: hidden }
.close-up, .finale { width: min(100%, 360px); margin-inline: auto }
h2 { margin: 0; font-size: 1.05rem; text-align: center }
.things { display: flex; flex-wrap: wrap; justify-content: center; gap: 4px; margin: 0; padding: 0; list-style: none }

.things li {
  margin: 0;
  padding: 0 8px;
  border: 1.5px solid var(--ink);
  border-radius: 1em;
  font-size: 0.8rem;
}

.thing-belonging { background: #fff0b8 }
.thing-companion { background: #c9f0d8 }
.thing-injury { background: #ffd3dc }
.thing-condition { background: #d9c8f5 }
.things .fresh { font-weight: 700; box-shadow: 0 0 0 2px var(--yellow) }
.reason { margin: 0; font-size: 0.85rem; line-height: 1.3; text-align: center }
.reason b { display: block }

/* The card has what's left of the window's height, and its picture gives way to its words. */
@media (width >= 1000px) {
  .pip { display: flex; flex: auto; flex-direction: column; gap: 6px }
  .portrait, .finale { display: grid; flex: 1 0 90px; place-items: center; width: 100%; container-type: size }
  .portrait :global(canvas), .finale :global(canvas) { width: min(100cqw, 100cqh * 240 / 200) }
  .portrait :global(canvas) { max-width: 28dvh }
}

@media (width < 1000px) {
  .tools { gap: 12px }
  .prompt { min-height: 3.6rem }
  .buttons { display: flex; flex-wrap: wrap; gap: 6px }
  .buttons button { flex: auto }
}

/* The panels are small on a phone, whichever way it's held. */
@media (width < 700px), (width < 1000px) and (height < 630px) {
  .close-up { display: block }
  .close-up + .portrait { display: none }
  .buttons :global(svg) { display: none }
}
