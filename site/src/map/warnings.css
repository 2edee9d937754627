.stranded { fill: #e0301e22; stroke: #d02a1a; stroke-width: 3 }
.surge { stroke: #ff6a00; stroke-linecap: round; stroke-dasharray: 0.1 12 }
.trucks rect { fill: #c62514; stroke: #fff; stroke-width: 1.5 }
text { fill: #fff; font-size: 12px; font-weight: 700; text-anchor: middle }
