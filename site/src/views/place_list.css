section, ol { display: grid; gap: 0.55rem }
ol { margin: 0; padding: 0; list-style: none }

header { display: flex; flex-wrap: wrap; justify-content: space-between; align-items: baseline; gap: 0 1rem; padding-inline: 0.25rem }
h2 { margin: 0; font: 700 1.2rem var(--font-serif) }
header p { margin: 0; color: var(--muted-foreground); font-size: 0.82rem }

mark { padding: 0 0.18em; border-radius: 4px; background: var(--highlighter); color: #221c00 }
mark.filled-in {
  padding: 0;
  border-radius: 0;
  background: none;
  box-shadow: 0 3px 0 var(--highlighter);
  color: inherit;
}

.place { display: flex; gap: 0.75rem; margin: 0; padding: 0.7rem 0.9rem }
.place.lit { border-color: var(--pin); box-shadow: 0 0 0 1px var(--pin) }
.details { flex: 1; display: grid; gap: 0.4rem; min-width: 0 }
.details p { margin: 0 }

.letter {
  flex: none;
  display: grid;
  place-items: center;
  width: 1.8rem;
  height: 1.8rem;
  border-radius: 50%;
  background: var(--pin);
  color: var(--pin-text);
  font-weight: 700;
}

.heading { display: flex; justify-content: space-between; align-items: baseline; gap: 0.75rem }
.address { font: 700 1.3rem/1.3 var(--font-serif); overflow-wrap: anywhere }
.cross { display: inline-block; font-size: 1.1rem; font-weight: 400 }
.aside { display: flex; flex-wrap: wrap; justify-content: end; align-items: baseline; gap: 0.2rem 0.7rem }
.town { font-size: 0.78rem; letter-spacing: 0.07em; text-transform: uppercase }

/* An inline block sits on its last line, which puts what was typed above the address. */
.change { display: inline-block; text-align: center }
.change del { display: block; color: var(--muted-foreground); font: 0.75rem/1.2 var(--font-sans) }

.strip { display: flex; align-items: center; gap: 0.6rem; color: var(--muted-foreground); font-size: 0.8rem }
.corner { flex: 1 1 0; line-height: 1.2 }
.corner:last-child { text-align: end }
.corner.matched { color: var(--primary-text); font-weight: 700 }
.range { flex: 1.3 1 0; display: flex; align-items: center; gap: 0.4rem; font-variant-numeric: tabular-nums }
.track { flex: 1; position: relative; height: 5px; border-radius: 3px; background: var(--accent) }
.track i { position: absolute; top: 50%; width: 11px; height: 11px; border-radius: 50%; background: var(--pin); translate: -50% -50% }

.fold { border: 1px solid var(--border); background: var(--card); scroll-margin-block: 8rem 1rem }
.fold:hover { background: var(--accent) }

.reasons { color: var(--muted-foreground); font-size: 0.82rem }

.namesake {
  display: flex;
  align-items: center;
  gap: 0.4rem;
  padding: 0.2rem 0.55rem;
  border-radius: 6px;
  background: var(--namesake-soft);
  color: var(--namesake);
  font-size: 0.82rem;
}
.namesake.resolved { background: var(--muted); color: var(--muted-foreground) }

.ruled-out { display: grid; gap: 0.4rem; margin: 0; padding: 0 0.9rem; color: var(--muted-foreground); font-size: 0.9rem }
.ruled-out li { display: flex; flex-wrap: wrap; align-items: center; gap: 0 0.6rem; margin: 0 }
.ruled-out .letter { width: 1.4rem; height: 1.4rem; background: var(--accent); color: var(--foreground); font-size: 0.75rem }
.ruled-out small { margin-inline-start: auto }
.ruled-out .namesake { flex-basis: 100%; margin: 0.3rem 0 0 }

.apart { display: grid; gap: 0.4rem; margin: 0; padding: 0; list-style: none }
.apart li { display: flex; gap: 0.75rem; margin: 0; padding: 0.6rem 0.9rem; border: 1px dashed var(--pin); border-radius: 14px }
.apart li.lit { border-style: solid }
.apart strong { font: 700 1.1rem/1.3 var(--font-serif) }
.apart p, .apart small { margin: 0; color: var(--muted-foreground); font-size: 0.82rem }
.apart .resolved { --pin: var(--muted-foreground); color: var(--muted-foreground) }
.apart .resolved strong { text-decoration: line-through }
.query { flex: none; display: grid; place-items: center; width: 1.8rem; height: 1.8rem; border: 2px solid var(--pin); border-radius: 50%; color: var(--pin); font-weight: 700 }
