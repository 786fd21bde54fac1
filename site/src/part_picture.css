svg { flex: none }
.housing { fill: light-dark(#e7e4df, #4a4844); stroke: #0002 }
.body { fill: currentColor; stroke: light-dark(#0002, #fff3) }
.shine { fill: #fff9; stroke: #0003; stroke-width: 0.6 }
.pins { stroke: #0003; stroke-width: 2; stroke-linecap: round }
.shade { fill: #0003 }
.top { fill: #fff4; stroke: #0001 }
