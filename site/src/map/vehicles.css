.body { stroke: #2b2624b0; stroke-width: 0.8 }
.glass { stroke: #a9cfe0; stroke-width: 2 }
.ribs { stroke: #b9a884 }
