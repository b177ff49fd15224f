.preview { opacity: 0.75; pointer-events: none; }
path { stroke: #0b7490; stroke-width: 3; stroke-dasharray: 6 5; }
circle { fill: #0b7490; stroke: white; stroke-width: 2; }
text { fill: #063f4e; stroke: white; stroke-width: 4; paint-order: stroke; font-size: 13px; font-weight: 700; }
