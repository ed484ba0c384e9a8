section { --tone: var(--destructive); display: grid; gap: 0.9rem; border-color: var(--tone); background: var(--destructive-soft) }
.outcome-confirmed { --tone: var(--success); background: var(--success-soft) }
.outcome-lucky { --tone: var(--warning); background: var(--warning-soft) }

h2 { margin: 0 0 0.3rem; color: var(--tone); font: 700 1.7rem var(--font-serif) }
p { margin: 0 }
.not-counted { margin-top: 0.5rem; font-weight: 700 }

dl { display: grid; grid-template-columns: auto 1fr; align-items: baseline; gap: 0.3rem 1rem; margin: 0 }
dt { color: var(--muted-foreground); font-size: 0.82rem }
dd { margin: 0; font: 1.15rem var(--font-serif) }
.truth { font-weight: 700 }

.drive {
  fill: none;
  stroke: light-dark(#0b4f41, #8ff0d0);
  stroke-width: 6;
  stroke-linejoin: round;
  stroke-dasharray: 1;
  animation: drive 1.4s ease-in-out backwards;
}
.detour { stroke: var(--pin); stroke-width: 4; animation-delay: 1.5s }
@keyframes drive { from { stroke-dashoffset: 1 } }

.found { fill: #0f6b58 }
.missed { fill: #c8372d }
circle, rect { stroke: #fff; stroke-width: 2 }
text { fill: #fff; font-size: 16px; font-weight: 700; text-anchor: middle; dominant-baseline: central }
