.route-handle, .strand-handle, .shaft, .halo {
  fill: none;
  stroke: transparent;
  stroke-linecap: round;
  stroke-linejoin: round;
  cursor: pointer;
}

.strand-handle, .shaft { stroke-width: 16px; vector-effect: non-scaling-stroke; }
.strand-handle:hover, .route-handle:hover { stroke: rgb(255 255 255 / 0.25); }
.pullable, .lever circle { cursor: ns-resize; }
.anchor, .shaft, .stop, .bend { cursor: move; }
.halo { stroke: #35c6e8; opacity: 0.6; }

.anchor { outline: none; }
.anchor.spare { opacity: 0.65; }
.reach { fill: transparent; }
.knob { fill: #fffaf0; stroke: #7d3b22; }
.anchor text { fill: #5a2a18; font-size: 9.5px; font-weight: 700; text-anchor: middle; }
.anchor:hover, .anchor:focus-visible, .anchor[aria-pressed="true"] { opacity: 1; }
.anchor:hover .knob, .anchor:focus-visible .knob { stroke: #0b7490; stroke-width: 3; }
.anchor[aria-pressed="true"] .knob { fill: #0b7490; stroke: white; stroke-width: 2; }
.anchor[aria-pressed="true"] text { fill: white; }

.chord { stroke: var(--guide); stroke-dasharray: 4 3; pointer-events: none; }
.lever circle, .stop { fill: #0b7490; stroke: white; stroke-width: 2; }
.lever rect { fill: #0b7490; pointer-events: none; }
.lever path, .lever text { fill: white; pointer-events: none; }
.lever text { font-size: 12px; font-weight: 600; text-anchor: middle; }
.bend { fill: white; stroke: #0b7490; stroke-width: 2; }
