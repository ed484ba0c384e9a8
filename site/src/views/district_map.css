.map {
  --street-reading: light-dark(#8fdcc2, #1d7a62);
  --cross-reading: light-dark(#a9cdf7, #2f5f9c);
  --block: light-dark(#ff9f92, #b8453a);
  display: grid;
  grid-template: "frame frame" auto "key buttons" auto / minmax(0, 1fr) auto;
  align-items: center;
  margin: 0;
  overflow: hidden;
  border: 1px solid var(--border);
  border-radius: 14px;
  background: var(--card);
}

/* A pin can be anywhere on the map, so the zoom buttons go below it, beside the key. */
.map :global(.zoomable) { display: contents }
.map :global(.zoomable-frame) { grid-area: frame }
.map :global(.zoomable-buttons) { position: static; grid-area: buttons; align-self: start; margin: 0.3rem }

svg { display: block; width: 100%; user-select: none }

polyline { fill: none; stroke-width: 15; stroke-linecap: round; stroke-linejoin: round }
polyline.street-reading { stroke: var(--street-reading) }
polyline.cross-reading { stroke: var(--cross-reading) }
polyline.block { stroke: var(--block) }

.pin, .stem { --ink: var(--pin) }
.namesake-mark { --ink: var(--namesake) }
.ruled-out { --ink: light-dark(#736f66, #8d938f) }

.stem polyline { stroke: var(--ink); stroke-width: 2.5 }
.stem circle { fill: var(--ink) }

/* A head is scaled about its own middle, so it stays in the room that it was given. */
.pin circle { fill: var(--ink); stroke: light-dark(#fff, #141917); stroke-width: 2 }
.pin text { fill: var(--pin-text); font-size: 16px; font-weight: 700; text-anchor: middle; dominant-baseline: central }
/* A phone draws the map at a third of its size, so there a letter fills its head. */
@media (width < 40rem) { .pin text { font-size: 22px } }
.pin text.long { font-size: 14px }
.pin .head { animation: drop 0.3s ease-out; transition: scale 0.15s; filter: drop-shadow(0 2px 2px #0005) }
.pin.namesake-mark .head, .pin.ruled-out .head { scale: 0.85 }
.pin.lit .head { scale: 1.3 }
.pin.as-typed:not(.ruled-out) circle { fill: var(--card); stroke: var(--pin); stroke-width: 3 }
.pin.as-typed:not(.ruled-out) text { fill: var(--pin) }

@keyframes drop { from { opacity: 0; translate: 0 -14px } }

figcaption { grid-area: key; display: flex; flex-wrap: wrap; gap: 0.2rem 1.1rem; margin: 0; padding: 0.5rem 0.9rem; color: var(--muted-foreground); font-size: 0.8rem }
figcaption span { display: flex; align-items: center; gap: 0.4rem }
i { width: 1.2rem; height: 0.55rem; border-radius: 1rem }
i.street-reading { background: var(--street-reading) }
i.cross-reading { background: var(--cross-reading) }
i.block { background: var(--block) }
i.namesake-mark { width: 0.7rem; height: 0.7rem; background: var(--namesake) }
i.as-typed { width: 0.7rem; height: 0.7rem; border: 2px solid var(--pin) }
