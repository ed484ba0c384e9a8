.fields { display: grid; grid-template-columns: 3fr 5fr 5fr; gap: 0.75rem 1rem }
.field { display: grid; gap: 0.5rem; align-content: start; min-width: 0 }
label { gap: 0.3rem }

input {
  width: 100%;
  height: 3rem;
  background: var(--paper);
  font: 1.5rem var(--font-serif);
}

.alikes { min-height: 1.65rem; font-size: 0.85rem }
.alikes p { margin: 0; color: var(--muted-foreground) }
.alikes .stuck { color: var(--destructive) }

ul { display: flex; flex-wrap: wrap; gap: 0.3rem; margin: 0; padding: 0; list-style: none }
li { position: relative; margin: 0; padding: 0.1rem 0.6rem; border: 1px solid var(--border); border-radius: 1rem }
li.meets { border-color: transparent; background: var(--selected); color: var(--primary-text); font-weight: 600 }
li.dead-end { border-style: dashed; color: var(--muted-foreground); text-decoration: line-through }

@media (width < 40rem) {
  .fields { grid-template-columns: 1fr }
  input { height: 2.6rem; font-size: 1.25rem }
}
