path { fill: none; stroke-linecap: round }
.highlight { stroke: var(--cobalt); stroke-linecap: butt }
.target { stroke: transparent; stroke-width: 52; cursor: pointer; outline: none; transition: stroke 0.15s }
.target:focus-visible { stroke: #2a5fdf55 }
@media (hover: hover) { .target:hover { stroke: #ffffff48 } }
