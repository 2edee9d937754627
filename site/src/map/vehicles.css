.body { stroke: #2b2624; stroke-width: 0.9 }
.glass { stroke: #39485a; stroke-width: 2 }
.ribs { stroke: #b5651d }
