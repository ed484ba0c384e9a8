.fields { display: grid; grid-template-columns: minmax(7.5rem, 4fr) 6fr 5fr; gap: 0.5rem 0.6rem }
.field { display: grid; grid-area: 1 / var(--position) / 4; grid-template-rows: subgrid; min-width: 0 }
label { gap: 0.3rem }

input:not([role=switch]) {
  width: 100%;
  height: 2.7rem;
  padding-inline: 0.6rem;
  background: var(--paper);
  font: 1.3rem var(--font-serif);
}

input:disabled:not([role=switch]) { border-style: dashed; background: var(--muted) }

.unknown { grid-area: 2 / 1; display: flex; align-items: center; gap: 0.4rem; font-size: 0.8rem; font-weight: 400; white-space: nowrap }
.unknown:last-child { grid-column: 3 }

.alikes { grid-row: 3; min-height: 3.1rem; font-size: 0.78rem }
.alikes p { margin: 0; color: var(--muted-foreground) }
.alikes .stuck { color: var(--destructive) }

ul { display: flex; flex-wrap: wrap; gap: 0.25rem; margin: 0; padding: 0; list-style: none }
li { position: relative; margin: 0; padding: 0.05rem 0.5rem; border: 1px solid var(--border); border-radius: 1rem }
li.meets { border-color: transparent; background: var(--selected); color: var(--primary-text); font-weight: 600 }
li.dead-end { border-style: dashed; color: var(--muted-foreground); text-decoration: line-through }

@media (width < 40rem) {
  .fields { grid-template-columns: 1fr }
  .field { grid-area: var(--position) / 1; grid-template-rows: none; gap: 0.25rem }
  .unknown { grid-area: 1 / 1; place-self: start end }
  .unknown:last-child { grid-area: 3 / 1 }
  .alikes { min-height: 1.4rem }
}
