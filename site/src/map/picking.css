path { fill: none; stroke-linecap: round }
.highlight { fill: none; stroke: var(--cobalt); stroke-width: 4.5; filter: drop-shadow(0 0 3px #fff) }
.target { stroke: transparent; stroke-width: 52; cursor: pointer; outline: none; transition: stroke 0.15s }
.target:focus-visible { stroke: #2a5fdf55 }
@media (hover: hover) { .target:hover { stroke: #ffffff48 } }
