.land { fill: light-dark(#dfe8cd, #18251e) }
.tree { fill: light-dark(#c3d6aa, #1f3527) }
.sea { fill: light-dark(#b2d5e0, #14343f) }
.river { fill: none; stroke: light-dark(#b2d5e0, #14343f); stroke-width: 22 }

polyline { fill: none; stroke-linecap: round; stroke-linejoin: round }
.ground { stroke: light-dark(#f1ebdb, #232826); stroke-width: 80 }
.houses { stroke: light-dark(#dfd2b8, #333936); stroke-width: 36; stroke-dasharray: 8 4; stroke-linecap: butt }
.pavement { stroke: light-dark(#f1ebdb, #232826); stroke-width: 22; stroke-linecap: square }
.curb { stroke: light-dark(#c2b79e, #141917); stroke-width: 17 }
.tarmac { stroke: light-dark(#fff, #454d49); stroke-width: 15 }
.verge { stroke: light-dark(#c2b79e, #141917); stroke-width: 10 }
.country { stroke: light-dark(#fbf6e6, #454d49); stroke-width: 8 }

text { text-anchor: middle; dominant-baseline: central }
.street-name { fill: light-dark(#2c2a24, #f3f1ea); font-size: 12.5px; font-weight: 600; letter-spacing: -0.02em }
.numbers { fill: light-dark(#5c574a, #d3d6d0); font-size: 9px }
.water-name { fill: light-dark(#47788a, #6fa5b6); font: italic 18px var(--font-serif); letter-spacing: 0.1em }

.town-name {
  fill: light-dark(#3c5242, #b3c7b6);
  font: 700 21px var(--font-serif);
  letter-spacing: 0.2em;
  text-transform: uppercase;
}

.badge-mark { color: #fff; font-size: 15px }
.badge-mark circle { fill: #6b5b3e; stroke: light-dark(#fff, #141917); stroke-width: 1.5 }
.station circle { fill: #0f6b58 }
.badge-mark text {
  fill: light-dark(#5a4a2c, #e0cfa8);
  stroke: light-dark(#f1ebdb, #232826);
  stroke-width: 3.5;
  paint-order: stroke;
  font: italic 700 13px var(--font-serif);
  text-anchor: start;
}
