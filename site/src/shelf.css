/* The shelf is as wide as the desk above it, and never widens it. */
.shelf { display: grid; gap: 12px; width: 0; min-width: 100%; color: white; outline: none }
h2, p { margin: 0 }
ul { display: grid; gap: 14px; margin: 0; padding: 0; list-style: none }
li { display: grid; grid-template-columns: minmax(0, 1fr) auto; gap: 12px; align-items: center; margin: 0 }
.more { justify-self: center }

.ribbon {
  display: grid;
  gap: 0;
  border: var(--line);
  border-radius: 0;
  background: var(--paper);
  color: var(--ink);
  box-shadow: var(--drop);
  text-align: start;
  cursor: pointer;
  transition: rotate 150ms;
}

.ribbon:hover { rotate: -0.3deg }
.ribbon:focus-visible { outline: 3px solid var(--yellow) }
.label { padding: 2px 6px 0 }

/* On a narrow screen the strip keeps its height, and shows how the story ends. */
.ribbon :global(canvas) { min-height: 56px; object-fit: cover; object-position: right }
