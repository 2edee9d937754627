.cracks { fill: none; stroke: #3a332e99; stroke-width: 1.1 }
.pothole { fill: var(--puddle, #2b2624); stroke: #51473f; stroke-width: 1.8; animation: appear 0.5s }
.patch { animation: appear 0.5s }
.mosaic { clip-path: inset(0); transition: clip-path 0.9s; animation: unroll 0.9s }
.is-half-laid { clip-path: inset(0 40% 0 0) }
.cone { fill: #fff; stroke: #ff7a1a; stroke-width: 3.5 }
.barrier { fill: #fff; stroke: #7c1d14 }
.stripes { stroke: #e0301e; stroke-width: 6; stroke-dasharray: 5 }
.vest { fill: #ff7a1a; stroke: #5b3310; stroke-width: 0.8 }
.hat { fill: #ffe14d; stroke: #5b3310; stroke-width: 0.8 }

@keyframes unroll { from { clip-path: inset(0 100% 0 0) } }
@keyframes appear { from { scale: 0 } 70% { scale: 1.35 } }
@media (prefers-reduced-motion: reduce) { * { animation: none !important } }
