.map {
  --street-reading: light-dark(#8fdcc2, #1d7a62);
  --cross-reading: light-dark(#a9cdf7, #2f5f9c);
  --block: light-dark(#ff9f92, #b8453a);
  margin: 0;
  overflow: hidden;
  border: 1px solid var(--border);
  border-radius: 14px;
  background: var(--card);
}

svg { display: block; width: 100%; user-select: none }

polyline { fill: none; stroke-width: 15; stroke-linecap: round; stroke-linejoin: round }
polyline.street-reading { stroke: var(--street-reading) }
polyline.cross-reading { stroke: var(--cross-reading) }
polyline.block { stroke: var(--block) }

.pin path { fill: var(--pin); stroke: light-dark(#fff, #141917); stroke-width: 2 }
.pin text { fill: var(--pin-text); font-size: 16px; font-weight: 700; text-anchor: middle; dominant-baseline: central }
.pin .head { animation: drop 0.3s ease-out; transition: scale 0.15s; filter: drop-shadow(0 2px 2px #0005) }
.pin.lit .head { scale: 1.4 }
.pin.twin path { fill: var(--twin) }
.pin.twin .head { scale: 0.8 }
.pin.as-typed:not(.ruled-out) path { fill: var(--card); stroke: var(--pin); stroke-width: 3 }
.pin.as-typed:not(.ruled-out) text { fill: var(--pin) }
.pin.ruled-out path { fill: light-dark(#8b877d, #8d938f) }
.pin.ruled-out .head { scale: 0.65 }

@keyframes drop { from { opacity: 0; translate: 0 -14px } }

figcaption { display: flex; flex-wrap: wrap; gap: 0.2rem 1.1rem; margin: 0; padding: 0.5rem 0.9rem; color: var(--muted-foreground); font-size: 0.8rem }
figcaption span { display: flex; align-items: center; gap: 0.4rem }
i { width: 1.2rem; height: 0.55rem; border-radius: 1rem }
i.street-reading { background: var(--street-reading) }
i.cross-reading { background: var(--cross-reading) }
i.block { background: var(--block) }
i.twin { width: 0.7rem; height: 0.7rem; background: var(--twin) }
i.as-typed { width: 0.7rem; height: 0.7rem; border: 2px solid var(--pin) }
