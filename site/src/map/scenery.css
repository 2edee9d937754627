rect, circle, path { transition: fill 1.2s, stroke 1.2s }
path { fill: none; stroke-linecap: round }
.grass { fill: var(--grass) }
.tuft { stroke: #3c5a2826; stroke-width: 1.4 }
.bank { stroke: #efe5c8; stroke-width: 54 }
.water { stroke: var(--water); stroke-width: 42 }
.ripples { stroke: #fff9; stroke-width: 1.5; stroke-dasharray: 14 44 }
.shadow { fill: #0000001c }
.trunk { fill: #85684e }
.leaves-0 { fill: var(--leaves-0) }
.leaves-1 { fill: var(--leaves-1) }
.leaves-2 { fill: var(--leaves-2) }
.sunlit { fill: #ffffff2b }
