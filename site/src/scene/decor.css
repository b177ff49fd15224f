.carpet { fill: none; stroke-linecap: round; stroke-linejoin: round; opacity: var(--carpet-opacity); }
.for-horse { --pile: #b3203c; }
.for-canopy { --pile: #d6528f; }
.for-guests { --pile: #2b8c8c; }
.border { stroke: #e9b949; }
.pile { stroke: var(--pile); }
.motif { stroke: #f3cf78; stroke-width: 18; stroke-dasharray: 0 70; }

.shadow { stroke: var(--cast-shadow); stroke-width: 3; stroke-linecap: round; }
.spare { opacity: 0.2; }
.unlit { --glow: none; opacity: 0.5; }
.pot { fill: #b8862d; stroke: #7a5415; }
.pole { stroke: #7d3b22; stroke-linecap: round; }
.ribbon { stroke: #eebd52; }
.plumb-line { stroke: var(--guide); stroke-width: 1.2; stroke-dasharray: 2 4; opacity: 0.55; }
