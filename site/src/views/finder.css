.intake { display: grid; gap: 0.5rem; padding-top: 0.6rem }

header { display: flex; justify-content: space-between; align-items: center; gap: 0.5rem }
h2 { margin: 0; font: 700 1.2rem var(--font-serif) }

.examples { display: flex; flex-wrap: wrap; align-items: center; gap: 0.1rem 1rem; font-size: 0.88rem }
.examples p { margin: 0; color: var(--muted-foreground) }
.examples .link { font: italic 0.95rem var(--font-serif) }

.replies, .noted { display: flex; flex-wrap: wrap; gap: 0.4rem }
.noted { margin: 0; padding: 0; list-style: none; font-size: 0.88rem }
.noted li {
  display: flex;
  align-items: center;
  gap: 0.2rem;
  margin: 0;
  padding-inline: 0.8rem 0.2rem;
  border-radius: 2rem;
  background: var(--selected);
}
