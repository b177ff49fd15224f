.beads { fill: none; stroke-linecap: round; pointer-events: none; }
.glow { display: var(--glow, none); opacity: 0.17; }
.swatch { flex: none; width: 2.25rem; height: 1.125rem; vertical-align: middle; }
