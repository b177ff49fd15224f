svg { width: 100%; }
.north { fill: var(--muted-foreground); font-size: 20px; text-anchor: end; }
.anchor-label rect, .leader { fill: white; stroke: #7d3b22; stroke-width: 2; }
.anchor-label text { fill: #3c1c10; font-size: 17px; font-weight: 700; text-anchor: middle; }
