.cracks { fill: none; stroke: #3a332e99; stroke-width: 1.1 }
.pothole { fill: var(--puddle, #2b2624); stroke: #51473f; stroke-width: 1.8; animation: appear 0.5s }

@keyframes appear { from { scale: 0 } 70% { scale: 1.35 } }
@media (prefers-reduced-motion: reduce) { * { animation: none !important } }
