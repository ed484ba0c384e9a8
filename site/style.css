@import "stet/look";

@palette { color: #0f6b58; gray: neutral }

:root {
  --radius: 10px;
  --font-serif: "Iowan Old Style", Charter, Georgia, "Liberation Serif", serif;
  --paper: light-dark(#f6f2e8, #0e1110);
  --console: #12302b;
  --console-text: #f6f1e4;
  /* Yellow is kept for one meaning: this isn't what you typed. */
  --highlighter: #ffdf5e;
  --pin: light-dark(#c8372d, #ff7a6b);
  --pin-text: light-dark(#fff, #230805);
  --namesake: light-dark(#5b3fb0, #c2b1ff);
  --namesake-soft: light-dark(#f0ebff, #272140);
}

body { background: var(--paper) }

/* A small heading, as on a control panel. */
:where(.eyebrow) {
  margin: 0;
  color: var(--muted-foreground);
  font-size: 0.75rem;
  font-weight: 700;
  letter-spacing: 0.07em;
  text-transform: uppercase;
}

:where(.panel) {
  padding: 1rem 1.15rem;
  border: 1px solid var(--border);
  border-radius: 14px;
  background: var(--card);
}

/* The call is worked down one column, with the map beside it. */
.desk {
  display: grid;
  /* The map is never taller than the window, so all of it shows as the places scroll by. */
  grid-template-columns: minmax(0, 1fr) min(55%, (100vh - 8.5rem) * 1.25);
  gap: 1rem;
  align-items: start;
}
.desk > .leads { display: grid; gap: 0.8rem; min-width: 0 }
.desk > .beside { position: sticky; top: 1rem; display: grid; gap: 0.5rem }

@media (width < 62rem) {
  .desk > .beside { position: static }
  .desk { grid-template-columns: minmax(0, 1fr) }
}

@media (prefers-reduced-motion: reduce) {
  * { animation: none !important; transition: none !important }
}
