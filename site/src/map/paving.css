path { stroke-linecap: round }
.curb { stroke: #f3ebd5 }
.parapet { stroke: #a58a68; stroke-linecap: butt }
.paved-avenue { stroke: #7c7e88 }
.paved-street { stroke: #9c9b9e }
.paved-lane { stroke: #bfae93 }
.dashes { stroke: #f3ebd5b0; stroke-width: 1.5; stroke-dasharray: 8 9 }
