rect { fill: none; stroke: var(--plum); stroke-width: 3.5; stroke-dasharray: 9 5 }
circle { fill: var(--plum); stroke: #fff; stroke-width: 1.5 }
text { fill: #fff; font-size: 16px; font-weight: 700; text-anchor: middle }
