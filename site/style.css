@import "stet/look";

@palette { color: #0f6b58; gray: warm }

:root {
  --radius: 10px;
  --font-serif: "Iowan Old Style", Charter, Georgia, "Liberation Serif", serif;
  --paper: light-dark(#f6f2e8, #141917);
  --console: light-dark(#12302b, #0b1f1b);
  --console-text: #f6f1e4;
  /* Yellow is kept for one meaning: this isn't what you typed. */
  --highlighter: #ffdf5e;
  --pin: light-dark(#c8372d, #ff7a6b);
  --pin-text: light-dark(#fff, #230805);
  --twin: light-dark(#5b3fb0, #c2b1ff);
  --twin-soft: light-dark(#f0ebff, #272140);
}

body { background: var(--paper) }

/* A small heading, as on a control panel. */
.eyebrow {
  margin: 0;
  color: var(--muted-foreground);
  font-size: 0.75rem;
  font-weight: 700;
  letter-spacing: 0.07em;
  text-transform: uppercase;
}

.panel {
  padding: 1rem 1.15rem;
  border: 1px solid var(--border);
  border-radius: 14px;
  background: var(--card);
}

/* The fields run across the top, with the places and the map side by side below. */
.desk {
  display: grid;
  /* The map is never taller than the window, so all of it shows as the places scroll by. */
  grid-template-columns: minmax(0, 1fr) min(57%, (100vh - 5rem) * 1.25);
  gap: 1rem;
  align-items: start;
}
.desk > .across { grid-column: 1 / -1 }
.desk > .leads { display: grid; gap: 1rem; min-width: 0 }

@media (width < 56rem) {
  .desk { grid-template-columns: minmax(0, 1fr) }
}

@media (prefers-reduced-motion: reduce) {
  * { animation: none !important; transition: none !important }
}
