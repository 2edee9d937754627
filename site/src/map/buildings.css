.driveway { stroke: #efe5c8; stroke-width: 5 }
.shadow { fill: #0000001f }
.wall { fill: #fbf4e2; stroke: #9a8a7066; stroke-width: 0.8 }
.roof { stroke: var(--roof-edge, transparent); stroke-width: 2; stroke-linejoin: round }
.opening { fill: #6b5d55 }
.smoke { fill: none; stroke: #fffc; stroke-width: 5; stroke-linecap: round }
.produce { stroke: #f0b13c; stroke-width: 5; stroke-linecap: round; stroke-dasharray: 0 6 }

text {
  font: italic 600 14px var(--font-heading);
  text-anchor: middle;
  fill: #4a4036;
  stroke: var(--grass);
  stroke-width: 3;
  paint-order: stroke;
}
