.opener { flex: auto; flex-direction: column; gap: 0; padding-block: 2px; font-size: 0.85rem; line-height: 1.15 }
.opener b { color: var(--red) }

.scrapbook {
  width: min(1280px, 100vw - 16px);
  max-width: none;
  max-height: calc(100dvh - 16px);
  padding: 0 16px 20px;
  border: var(--line);
  border-radius: 0;
  background: radial-gradient(#ecdcb0 22%, transparent 26%) 0 0 / 9px 9px, #f6e9c5;
  color: var(--ink);
  overscroll-behavior: contain;
  scroll-padding-top: 68px;
}

/* It stays at the top, so that the way out is always in sight. */
header {
  position: sticky;
  top: 0;
  z-index: 1;
  display: flex;
  gap: 8px;
  align-items: center;
  justify-content: space-between;
  margin: 0 -16px;
  padding: 8px 16px;
  border-bottom: var(--line);
  background: var(--paper);
}

h2 { margin: 0; color: var(--red); font-size: clamp(1.1rem, 5vw, 2.2rem); line-height: 1.1 }
h2 small { color: var(--ink); font-size: 0.6em; white-space: nowrap }
.about { margin: 10px 0; font-size: 0.85rem; line-height: 1.3 }

nav { display: flex; flex-wrap: wrap; gap: 5px; margin: 0 }
nav button { padding: 2px 8px; border: 1.5px solid var(--ink); border-radius: 1em; background: white; font-size: 0.8rem; font-weight: 700; cursor: pointer }
nav button:hover { background: var(--yellow) }
nav small { color: var(--red); font-size: 1em }

section { margin: 22px 0 0; outline: none }
h3 { width: fit-content; margin: 0 0 14px; padding: 2px 10px; border: var(--line); background: var(--yellow); font-size: 1.05rem; rotate: -1deg }
h3 small { margin-left: 6px; color: var(--ink) }
section:focus-visible h3, .scrapbook button:focus-visible { outline: 3px solid var(--ink); outline-offset: 2px }

/* On a laptop even the kiss's eight scenes make one row. */
ol { display: grid; grid-template-columns: repeat(auto-fit, minmax(125px, 1fr)); gap: 16px 10px; margin: 0; padding: 0; list-style: none }
.scrap { display: flex; flex-direction: column; gap: 6px; margin: 0 }
.arrival { flex: auto; margin: 0; font-size: 0.8rem; line-height: 1.3 }
.source { display: flex; gap: 4px; align-items: center; justify-content: center; font-size: 0.75rem; font-weight: 700; line-height: 1.8 }

.clipping, .gap { display: grid; gap: 0; width: 100%; padding: 4px 4px 0; border-radius: 0 }
.clipping { position: relative; border: 2px solid var(--ink); background: white; box-shadow: 3px 3px 0 var(--ink); cursor: pointer; transition: rotate 150ms }
.clipping:hover { rotate: -1.5deg }

/* A piece of tape. */
.clipping::before { content: ""; position: absolute; top: -9px; left: 35%; width: 30%; height: 12px; background: #6cc6f2cc; rotate: -3deg }
.scrap:nth-child(even) .clipping::before { background: #f77faecc; rotate: 3deg }

.gap { border: 2px dashed var(--pencil); background: var(--paper); color: #3a6694 }
.gap > :first-child { display: grid; place-content: center; aspect-ratio: 240 / 200; font-size: 3rem; font-weight: 800; font-style: italic }

.elsewhere { margin: 0; padding: 1px 4px; background: var(--ink); color: white; font-size: 0.8rem; font-weight: 700; text-align: center }
.hunt { width: 100%; font-size: 0.8rem }
.hunted .gap, .hunted .clipping { box-shadow: 0 0 0 4px var(--hunted) }
.hunted .hunt { color: var(--hunted) }
