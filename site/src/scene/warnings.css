.warnings { pointer-events: none; }
.rod { stroke: white; stroke-width: 3; }
.rod-marks { stroke: #d11a1a; stroke-width: 3; stroke-dasharray: 6; }
.missing { stroke: #d11a1a; stroke-width: 4; }
circle { fill: rgb(209 26 26 / 0.14); stroke: #d11a1a; stroke-width: 2.5; }
rect { fill: #b91c1c; stroke: white; }
text { fill: white; font-size: 12px; font-weight: 600; text-anchor: middle; }
